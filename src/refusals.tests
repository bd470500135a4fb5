// Draws what the recruiter might do to two entries, and compares who is then declined and suggested
// with a plain model of NOTES.md.
import server/scenarios { kill, start }
import ./fixtures {
  Book, add_candidate, erase_entry, note_answer, private_file, set_address, start_book,
}
import ./main { play }
import ./rows { Consent }
import ./suggestions

type Slot = first | second

table Address | text: Str {
  joao        | "joao@example.com"
  maria       | "maria@example.com"
  blank       | ""
}

// `replace` erases an entry, and adds another in its place with no answer.
type Step = change_address(Slot, Address) | note(Slot, Consent) | replace(Slot, Address) | restart

// ## The model

// `former` has the addresses that were taken off it since it was declined.
data Entry { address: Address, consent: Consent = :unasked, former: List<Address> = [] }

data Model {
  entries: List<Entry> = [Entry { address: :joao }, Entry { address: :maria }],
  erased: List<Address> = [],
}

fn Model.remembers(self, address: Address) -> Bool {
  address is not :blank and (@erased + @entries.flat_map(entry => entry.former)).has(address)
}

fn Model.apply(edit self, step: Step) {
  match step {
    :change_address(slot, address) => @give(slot, address)
    :note(slot, :declined) => @entries[Int(slot)].consent = :declined
    :note(slot, consent) => {
      address = copy @entries[Int(slot)].address
      @entries[Int(slot)] = Entry { address, consent }
      @erased.retain(it => it != address)
      for edit entry in @entries { entry.former.retain(it => it != address) }
    }
    :replace(slot, address) => {
      gone = replace(edit @entries[Int(slot)], Entry { address: :blank })
      if gone.consent is :declined { @erased += gone.former + [gone.address] }
      @give(slot, address)
    }
    :restart => {}
  }
}

fn Model.give(edit self, slot: Slot, address: Address) {
  is_remembered = @remembers(address)
  edit entry = @entries[Int(slot)]
  if entry.consent is :declined and entry.address != address { entry.former.push(entry.address) }
  entry.address = address
  if is_remembered { entry.consent = :declined }
}

// An address that the other entry has would be refused, so a blank one is given instead.
fn Model.without_duplicate(self, step: Step) -> Step {
  match step {
    :change_address(slot, address) if @entries[1 - Int(slot)].address == address =>
      :change_address(slot, :blank)
    :replace(slot, address) if @entries[1 - Int(slot)].address == address => :replace(slot, :blank)
    else => step
  }
}

// ## The server

fn take_step(book: Book, edit ids: List<Text>, step: Step) {
  match step {
    :change_address(slot, address) => set_address(book, ids[Int(slot)], address.text.upper_ascii())
    :note(slot, consent) => note_answer(book, ids[Int(slot)], consent)
    :replace(slot, address) => {
      erase_entry(book, ids[Int(slot)])
      ids[Int(slot)] = add_candidate(book, "Someone", address: address.text)
    }
    :restart => {
      kill()
      start([])
    }
  }
}

fn expect_matches(book: Book, ids: [Text], model: Model) {
  shortlist = book.rita.send(Server.suggestions.for_opening(book.backend, 1)) else never
  for i, entry in model.entries {
    answer = private_file(book, ids[i]).answer
    expect answer.consent == entry.consent
    expect answer.address_declined_before == model.remembers(entry.address)
    expect shortlist.suggestions.any(it => it.progress.candidate.id == ids[i])
      == (entry.consent is not :declined)
  }
}

type Steps = List<Step> where it.size <= 16

test "a refusal follows its address as a plain model says" (
  first_answers: (Consent, Consent),
  steps: Steps,
) with scenarios {
  set_time_limit(2m)
  play(() => {
    book = start_book()
    var model = Model {}
    var ids =
      model.entries.map(entry => add_candidate(book, "Someone", address: entry.address.text))
    for drawn in [Step.note(:first, first_answers.0), :note(:second, first_answers.1)] + steps {
      step = model.without_duplicate(drawn)
      model.apply(step)
      take_step(book, edit ids, step)
      expect_matches(book, ids, model)
    }
  })
}
