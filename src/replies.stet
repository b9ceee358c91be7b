// The text of the replies that hold data.
import json
import ./batches { Batch }
import ./cleaning { ColumnRule }
import ./plan { Counts, Outcome }
import ./protocol { PageSize }
import ./records { Record }
import ./rows { Fault, Line }
import ./schema { Schema, Table }
import ./summary { Group }

const max_page_bytes = 1 << 20

// A listing, which is sent as a header and then a line for each item.
pub type Page { pub readonly limit: PageSize, pub readonly items: List<Text> = [], bytes: Int = 0 }
  claim @bytes == @items.sum(item => item.size)

spec fn fill_a_page(items: [Text], limit: Int) -> Bool {
  items.size >= limit or items.sum(item => item.size) >= max_page_bytes
}

// There was room for each item when it was added.
pub spec fn Page.was_never_full(self) -> Bool {
  every count in 0..@items.size { not fill_a_page(@items[..count], @limit) }
}

// The page has as many of a listing's `total` items as fit, and says whether that leaves any.
pub spec fn Page.starts_listing(self, total: Int, limit: Int, has_more: Bool) -> Bool {
  @limit == limit
    and @was_never_full()
    and if has_more {
      @items.size < total and fill_a_page(@items, limit)
    } else {
      @items.size == total
    }
}

// Two first pages of one listing end at the same item.
pub proof fn pages_agree(
  page: Page,
  has_more: Bool,
  other: Page,
  other_has_more: Bool,
  total: Int,
) {
  require page.starts_listing(total, page.limit, has_more),
    other.starts_listing(total, page.limit, other_has_more)
  require every i in 0..min(page.items.size, other.items.size) { page.items[i] == other.items[i] }
  claim identical((page, has_more), (other, other_has_more))

  spec common = min(page.items.size, other.items.size)
  prove page.items[..common] == other.items[..common]
}

pub fn Page.new(limit: PageSize) -> Page { Page { limit } }

pub fn Page.is_full(self) -> Bool { @items.size >= @limit or @bytes >= max_page_bytes }

pub fn Page.add(edit self, take item: Text) {
  @bytes += item.size
  @items.push(item)
}

pub fn Page.finish(self, has_more: Bool) -> Text { listing(@items, has_more) }

fn listing(items: [Text], has_more: Bool = false) -> Text {
  header = "OK " + json.object().int("count", items.size).bool("more", has_more).finish()
  ([header] + items).join("\n")
}

pub fn tables(schema: Schema) -> Text {
  listing(schema.tables.map((_, table) => json.encode(table)))
}

pub fn batch_list(named: [(Text, Batch)]) -> Text {
  listing(
    named.map(((name, batch)) => json.object().text("name", name).int("sent", batch.rows).finish())
  )
}

pub fn rule_list(rules: [ColumnRule]) -> Text {
  listing(rules.map(item => {
    json.object()
      .text("table", item.table)
      .text("column", item.column)
      .raw("rule", item.sent.json)
      .finish()
  }))
}

pub fn counts(totals: Counts) -> Text { "OK {json.encode(totals)}" }

pub fn record(table: Table, key: Str, stored: Record) -> Text {
  var cells = json.object()
  for column, _ in table.columns { cells = cells.raw(column, stored.value(column).json()) }

  json.object().raw("key", key).object("values", cells).finish()
}

// `held_rows` is how many rows have this one as their root cause.
pub fn staged_row(outcomes: [Outcome], index: Size, held_rows: Int, line: Line) -> Text {
  start = json.object().int("row", index + 1)
  described = match outcomes[index] {
    :inserted => start.text("outcome", "inserted")
    :updated => start.text("outcome", "updated")
    :unchanged => start.text("outcome", "unchanged")
    :faulty(_) => with_root(start, outcomes, index).int("holds", held_rows)
    :held(via, root) => with_root(start, outcomes, root).int("via", via + 1)
  }

  text: Text? = if line is :whole(bytes) and not line.is_too_long() {
    bytes.utf8_lossy()
  } else {
    none
  }

  described.opt_text("line", text).finish()
}

fn with_root(take start: json.Writer, outcomes: [Outcome], root: Size) -> json.Writer {
  :faulty(fault) = outcomes[root] else panic("a root cause is a faulty row")
  start.text("outcome", "rejected").int("root", root + 1).object("cause", cause(fault))
}

fn cause(fault: Fault) -> json.Writer {
  var described = json.object().text("fault", fault.name())
  if fault.column() is some(column) { described = described.text("column", column) }
  match fault {
    :bad_value(_, expected) => described.put("expected", expected)
    :conflict(other) => described.int("with", other + 1)
    else => described
  }
}

pub fn summary_page(groups: [Group], limit: PageSize) -> Text {
  var page = Page(limit)
  for group in groups {
    if page.is_full() { return page.finish(has_more: true) }
    page.add(cause_group(group))
  }

  page.finish(has_more: false)
}

fn cause_group(group: Group) -> Text {
  json.object()
    .opt_text("table", group.cause.table)
    .text("fault", group.cause.fault)
    .opt_text("column", group.cause.column)
    .int("roots", group.roots)
    .int("holds", group.holds)
    .int("first", group.first + 1)
    .finish()
}
