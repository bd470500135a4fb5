// What an open form is about. A dialog asks the server for that itself, so that it shows someone
// else's changes, and can say when it has been erased or deleted.
import calls { CallError }

// `latest` is what the row showed until the server answers, and again once it's gone.
pub data Subject<T> { latest: T, is_gone: Bool }

// `reply` and `failure` are a query's, and `find` picks the subject out of its reply. It's gone
// when the server has answered without it.
pub fn follow<T: Copy + Owned, Reply>(
  opened: T,
  reply: read Reply?,
  failure: read CallError?,
  find: fn(Reply) -> T?,
) -> Subject<T> {
  found = if reply is some(it) { find(it) } else { none }
  has_answered = reply is not none or failure?.kind == :not_found
  Subject { is_gone: has_answered and found is none, latest: found else opened }
}

// This is for a FormDialog's `gone`.
pub fn Subject.if_gone(self, name: Str) -> Text? {
  if @is_gone { name } else { none }
}
