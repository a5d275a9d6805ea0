// Why a request was refused. The client is sent the case's name and its message.
pub table Refusal | message: Str {
  unknown_command | "that isn't a command"
  line_too_long   | "a line may have 1 MiB"
  bad_id          | "an id is 1 to 1024 bytes with no whitespace"
  bad_document    | "a document is a JSON object of strings, with names of up to 1024 bytes"
  empty_query     | "a query needs a word that isn't excluded"
  unclosed_quote  | "a phrase needs a closing quote"
  query_too_long  | "a query may have 64 words and 4096 bytes"
  bad_page        | "PAGE takes an offset from 0 and a size from 1 to 100"
  bad_keep        | "KEEP takes a whole number of seconds from 1 to 86400"
  no_transaction  | "send BEGIN first"
  in_transaction  | "a transaction has already begun"
  spoiled         | "an earlier request was refused, so this transaction can't be committed"
  no_view         | "send OPEN first"
  no_search       | "send SEARCH first"
  not_found       | "the view has no document with that id"
  gone            | "that isn't a live token"
  too_large       | "that's too much for one transaction"
  full            | "the server has no room for that now"
  interrupted     | "the server gave up on that request, so try again later"
  not_saved       | "nothing was saved, so try again later"
  maybe_saved     | "the commit may or may not have been saved"
}

pub fn Refusal.reply(self) -> Text { "ERR {@name} {@message}" }
