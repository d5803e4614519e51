// The playbook is a list of stages, each with the facts that a deal needs in order to reach it.
import json { Json }

// A form shows the message that follows each `where`.
pub type StageName = Text
  where not it.is_blank() and it.char_count() <= 30, "Name the stage in up to 30 characters."

pub type FactText = Text
  where not it.is_blank() and it.char_count() <= 120, "State the fact in up to 120 characters."

// For how many days a confirmation counts.
pub type Lifetime = Int where 1 <= it <= 730, "Enter a whole number of days, from 1 to 730."

pub data Fact { key id: Text, text: FactText, lifetime: Lifetime? = none }

// A stage with no facts would be reached on nobody's word.
pub data Stage { key id: Text, name: StageName, facts: List<Fact> } where facts.size >= 1

// The whole team may read all of the playbook.
pub Fact is Json
pub Stage is Json
