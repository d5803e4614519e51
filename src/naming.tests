// Tries each place where a name has to be its holder's own, with names that look the same on the
// page.
import calls { Edit }
import server/scenarios
import ./contacts { Profile }
import ./customers
import ./deals
import ./main { play }
import ./playbook
import ./helpers/acme { Scene, set_scene }
import ./helpers/deal_calls { add_contact, confirm, dossier_of }
import ./helpers/playbook_calls { rename_stage, stage_at }

with scenarios

table Gap  | text: Str {
  space    | " "
  two      | "  "
  no_break | "\u{a0}"
  thin     | "\u{2009}"
  tab      | "\t"
  new_line | " \n"
}

table Unseen     | text: Str {
  nothing        | ""
  zero_width     | "\u{200b}"
  direction_mark | "\u{200e}"
  soft_hyphen    | "\u{ad}"
  filler         | "\u{3164}"
  control        | "\u{1}"
}

data Disguise { gap: Gap, unseen: Unseen, position: u8, is_upper: Bool, is_padded: Bool }

fn Disguise.apply(self, name: Str) -> Text {
  at = Int(@position) % (name.size + 1)
  var text: Text = "{name[..at]}{@unseen.text}{name[at..]}"
  if @is_padded { text = " {text} " }
  if @is_upper { text = text.upper_ascii() }
  text.replace(" ", @gap.text)
}

test "a disguised name is the same customer's" (disguise: Disguise) {
  play(() => {
    Scene { ann, anvils, .. } = set_scene()
    name = disguise.apply("Globex Corp")
    _ = ann.send(Server.deals.open("Globex Corp", "Gears", 1))
    _ = ann.send(Server.deals.open(name, "Cogs", 1))
    expect ann.send(Server.customers.rename(anvils, Edit.of("Acme", name))) fails e
      and e.message == "Another customer has that name."
    expect ann.send(Server.customers.names()) == ["Acme", "Globex Corp"]
  })
}

test "a disguised name is refused for any contact but its holder" (disguise: Disguise) {
  play(() => {
    Scene { ann, anvils, eli, .. } = set_scene()
    (flo, name) = (add_contact(ann, anvils, "Flo Lee"), disguise.apply("Flo Lee"))
    refusal = "Flo Lee is already listed at this customer."
    expect add_contact(ann, anvils, name) fails e and e.message == refusal

    profile = Profile { name, job: "" }
    expect ann.send(Server.contacts.update(anvils, eli.id, Edit.of(eli.profile, profile))) fails e
      and e.message == refusal
    _ = ann.send(Server.contacts.update(anvils, flo.id, Edit.of(flo.profile, profile)))
  })
}

test "a witness whose name is only disguised has no former name" (disguise: Disguise) {
  play(() => {
    Scene { ann, anvils, .. } = set_scene()
    flo = add_contact(ann, anvils, "Flo Lee")
    confirm(ann, anvils, flo, [0])
    profile = Profile { name: disguise.apply("Flo Lee"), job: "" }
    _ = ann.send(Server.contacts.update(anvils, flo.id, Edit.of(flo.profile, profile)))
    expect dossier_of(ann, anvils).confirmations[0].former_name is none
  })
}

test "a stage can't take a disguised name" (disguise: Disguise) {
  play(() => {
    meg = set_scene().meg
    expect rename_stage(meg, stage_at(meg, 0), disguise.apply("Funded")) fails e
      and e.message == "Another stage has that name."
    expect meg.send(Server.playbook.add_stage(disguise.apply("Won"), "A fact")) fails e
      and e.message.contains("That name is kept")
  })
}

test "a name that can't be seen is refused" {
  play(() => {
    Scene { meg, ann, anvils, .. } = set_scene()
    (name, refusal) = (each("\u{200e}", " \u{3164} ", "\u{1}"), "Enter a name that can be read.")
    expect add_contact(ann, anvils, name) fails e and e.message == refusal
    expect ann.send(Server.deals.open(name, "Gears", 1)) fails e and e.message == refusal
    expect meg.send(Server.playbook.add_stage(name, "A fact")) fails e and e.message == refusal
  })
}
