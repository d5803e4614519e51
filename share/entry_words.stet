// The entries in a history whose words are read back, each beside the code that reads them.
//
// An entry is saved as one sentence, and is never rewritten. So if you reword one of these, its
// reader still has to know the old words too. Any other entry can be worded as you like, so long as
// it starts with words of its own, can't be taken for one of these, and has a word between any two
// typed texts.
import ./stages { Fact }
import ./typed { shown }

// ## A reopening

pub const reopening = "reopened the deal"

// A screen counts these to tell that it has missed a closing, which ends its "What if".
pub fn is_reopening(action: Str) -> Bool { action == reopening }

// ## Entries with no word between two typed texts

const handed = "handed"
const between_facts = "”, “"

pub fn handover(name: Str, address: Str) -> Text { "{handed} the deal to {name} ({address})" }

// Lists the facts as in: “A”, “B” and “C”
pub fn still_holds(name: Str, facts: [Fact]) -> Text {
  var texts = facts.map(fact => Text(fact.text))
  last = texts.pop() else panic("a call has at least one fact")
  others: Text = if texts.is_empty() { "" } else { "“{texts.join(between_facts)}” and " }
  "recorded that {name}'s word still holds on {others}“{last}”"
}

// Makes any entry safe to draw. Two texts that are written from right to left would run together
// with no word between them, so this cuts those two kinds of entry there.
pub fn shown_entry(action: Str) -> Text {
  if action.starts_with(handed) and action.cut_last(' ') is (start, some(end)) and end.has('@') {
    return "{shown(start)} {shown(end)}"
  }

  action.split_text(between_facts).list().map(shown).join(between_facts)
}
