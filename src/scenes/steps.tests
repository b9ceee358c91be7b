// A step for each kind of write, for scenes to draw from. Add any new command here.
import ./client { Client }

// With so few names and keys, two accounts often use the same ones.
type Small = Int where 0 <= it <= 1

pub type Step =
  | define(has_text_key: Bool)
  | open(batch: Small)
  | load(batch: Small, customer: Small, country: Small)
  | order(batch: Small, customer: Small)
  | repair(batch: Small, customer: Small)
  | clean(batch: Small, customer: Small?)
  | fill(batch: Small, country: Small)
  | commit(batch: Small, allowed: Small)
  | discard(batch: Small)

pub type Steps = List<(Step, Step)> where it.size <= 8

pub fn Step.requests(self) -> Text {
  match self {
    :define(has_text_key) => {
      key_type = if has_text_key { "text" } else { "int" }
      `DEFINE [{"name":"notes","key":["id"],"columns":{"id":"` + key_type + `"}}]`
    }
    :open(batch) => "OPEN b{batch}"
    :load(batch, customer, country) =>
      "OPEN b{batch}\nSEND b{batch} 1 1\ncustomers \{\"email\":{customer},\"country\":{country}}"
    :order(batch, customer) => "SEND b{batch} 2 1\norders \{\"id\":7,\"customer\":{customer}}"
    :repair(batch, customer) => "REPAIR b{batch} 1 customers \{\"email\":{customer}}"
    :clean(batch, none) => "CLEAN b{batch} customers email \{}"
    :clean(batch, some(id)) =>
      "CLEAN b{batch} customers email \{\"replace\":\{\"{id}\":\"{1 - id}\"}}"
    :fill(batch, country) => "CLEAN b{batch} customers country \{\"default\":\"{country}\"}"
    :commit(batch, allowed) => "COMMIT b{batch} {allowed}"
    :discard(batch) => "DISCARD b{batch}"
  }
}

pub const every_query = "TABLES\nBATCHES\nSTATUS b0\nSTATUS b1\nROWS b0\nREJECTIONS b1\nCAUSES b0\n"
  + "GET customers 0\nGET customers 1\nRECORDS customers 1\nRECORDS customers 1 0\nRECORDS orders"
  + "\nSUMMARY b0\nSUMMARY b1 1\nRULES b0\nRULES b1"

// Takes a step, and returns its replies and all that the account can then see.
pub fn take_step(client: Client, step: Step) -> Text {
  requests = "{step.requests()}\n{every_query}"
  seen = client.send(requests)

  // Each command got a reply. Rows and listed items don't begin with a capital.
  expect seen.lines().count(line => line[0] is 'A'..='Z')
    == requests.lines().count(line => line[0] is 'A'..='Z')
  seen
}
