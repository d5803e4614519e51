// A plain model of a whole team's pipeline, written from SPEC.md, README.md and NOTES.md. It
// imports nothing from the server, so that they can't share a mistake.
import time

// Meg is the manager.
pub type Person = ann | bo | meg

// A position in a list, which wraps around.
pub type Pick = Int where 0 <= it <= 5

pub fn picked<T>(items: [T], pick: Pick) -> Int { pick % items.size }

// These are short, so that a story has many expiries.
pub type Days = Int where 1 <= it <= 5
pub type DaysAgo = Int where 0 <= it <= 3

// Which of the facts in "Still holds" are ticked. The pattern repeats down a longer list.
pub type Ticks = [Bool; 3]

pub fn ticked<T: Copy>(listed: [T], ticks: Ticks) -> List<T> {
  var found = List<T>()
  for index, item in listed {
    if ticks[index % 3] { found.push(item) }
  }

  found
}

// Half of the steps on a deal are its rep's, or most would be refused.
pub type Actor = its_rep | named(Person)

pub type DealStep =
  | confirm(buyer: Pick, fact: Pick, ago: DaysAgo)
  | still_holds(word: Pick, ticks: Ticks, ago: DaysAgo)  // for whoever gave that word
  | withdraw(word: Pick)
  | mark_left_or_back(buyer: Pick)
  | add_contact
  | rename_contact(buyer: Pick)
  | rename_customer
  | raise_value
  | hand_to(Person)
  | win
  | lose
  | reopen

// Each of these is done to one stage, or to its first fact.
pub type StageStep =
  | add_fact
  | reword_fact
  | set_lifetime(Days?)
  | remove_fact
  | rename
  | move_before(Pick)
  | move_last
  | remove

pub type Step =
  | open(Person, customer: Pick)
  | on_deal(Actor, deal: Pick, DealStep)
  | add_stage(Person)
  | on_stage(Person, stage: Pick, StageStep)
  | wait(Days)

// A name or a text changes, but a number doesn't.
pub data Fact { number: Int, text: Text, lifetime: Int? = none }
pub data Stage { number: Int, name: Text, facts: List<Fact> }
pub data Buyer { number: Int, name: Text, has_left: Bool = false }
pub data Customer { name: Text, buyers: List<Buyer> = [] }
pub data Word { buyer: Int, buyer_name: Text, fact: Fact, day: Int }

pub data Deal {
  rep: Person,
  customer: Int,
  value: Int = 100,
  status: Text = "open",
  words: List<Word> = [],
  history: List<Text> = [],
}

pub data Model {
  playbook: List<Stage> = [],
  playbook_history: List<Text> = [],
  customers: List<Customer> = [Customer { name: "Acme" }, Customer { name: "Globex" }],
  deals: List<Deal> = [],
  step_count: Int = 0,
  today: Int = 0,  // days since March 1, 2027
}

// ## Where a deal stands

fn Model.present(self, deal: Deal) -> List<Int> {
  @customers[deal.customer].buyers.filter(it => not it.has_left).map(it => it.number)
}

fn Model.buyer_name(self, deal: Deal, number: Int) -> Text {
  @customers[deal.customer].buyers.first_where(it => it.number == number)?.name
    else panic("a buyer is never removed")
}

// Who a confirmation is shown under, who it was recorded under if that's another name, and its
// words.
pub fn Model.testimony(self, deal: Deal, word: Word) -> (Text, Text?, Text) {
  name = @buyer_name(deal, word.buyer)
  former_name = if name == word.buyer_name { none } else { some(word.buyer_name) }
  (name, former_name, word.fact.text)
}

// With no day, nothing has expired.
fn Deal.lacks(self, stage: Stage, witnesses: [Int], day: Int?) -> List<Fact> {
  stage.facts.filter(fact => {
    not @words.any(word => {
      has_expired = day is some(then) and fact.lifetime is some(days) and then >= word.day + days
      word.fact.number == fact.number and witnesses.has(word.buyer) and not has_expired
    })
  })
}

fn Model.level_on(self, day: Int?, deal: Deal, witnesses: [Int]) -> Int {
  var reached = 0
  while reached < @playbook.size and deal.lacks(@playbook[reached], witnesses, day).is_empty() {
    reached += 1
  }

  reached
}

fn Model.level(self, deal: Deal, witnesses: [Int]) -> Int { @level_on(@today, deal, witnesses) }

fn Model.stage_name(self, level: Int) -> Text { @playbook.get(level - 1)?.name else "Unconfirmed" }

// The facts that the deal loses from its reached stages as this day begins.
fn Model.lost_on(self, day: Int, deal: Deal) -> List<Fact> {
  present = @present(deal)
  reached = @playbook[..@level_on(day - 1, deal, present)]
  if deal.status == "open" {
    reached.flat_map(stage => deal.lacks(stage, present, day))
  } else {
    []
  }
}

// This tries each day in turn. No word lasts longer than five.
fn Model.forecast(self, deal: Deal) -> Text? {
  for day in @today + 1..=@today + 5 {
    causes = @lost_on(day, deal).map(fact => (fact.text, @whom_to_ask(deal, fact)))
    if causes.is_empty() { continue }
    return describe_forecast(date_of(day), @level_on(day, deal, @present(deal)), causes)
  }

  none
}

fn Model.whom_to_ask(self, deal: Deal, fact: Fact) -> Text {
  var name = "nobody", latest = Int.min_value()
  for buyer in @present(deal) {
    for word in deal.words {
      if word.buyer == buyer and word.fact.number == fact.number and word.day > latest {
        (name, latest) = (@buyer_name(deal, buyer), word.day)
      }
    }
  }

  name
}

pub fn date_of(day: Int) -> time.Date { time.Date.of(2027, 3, 1)?.plus_days(day) else never }

pub fn describe_forecast(day: time.Date, level: Int, causes: [(Text, Text)]) -> Text {
  "to {level} on {day}: {causes.map(((fact, name)) => Text("ask {name} about {fact}")).join(", ")}"
}

// All that the model says someone should be shown of a deal.
pub data Shown {
  heading: Text,
  level: Int,
  missing: List<Text>,
  level_had_nobody_left: Int,
  level_had_nothing_expired: Int,
  key_contact: Text?,
  level_without_key_contact: Int,
  forecast: Text?,
}

pub fn Model.shown(self, deal: Deal) -> Shown {
  (customer, present) = (@customers[deal.customer], @present(deal))
  level = @level(deal, present)

  var key_contact: Int? = none, worst = (level, 0)
  for leaver in present {
    others = present.filter(it => it != leaver)
    harm =
      (@level(deal, others), -@playbook.sum(stage => Int(deal.lacks(stage, others, @today).size)))
    if harm.0 < level and harm < worst { (key_contact, worst) = (some(leaver), harm) }
  }

  Shown {
    heading: "{customer.name}, ${deal.value}, {deal.rep.name}, {deal.status}",
    level,
    missing: @playbook.get(level).map(next => deal.lacks(next, present, @today).map(it => it.text))
      else [],
    level_had_nobody_left: @level(deal, customer.buyers.map(it => it.number)),
    level_had_nothing_expired: @level_on(none, deal, present),
    key_contact: key_contact.map(number => @buyer_name(deal, number)),
    level_without_key_contact: worst.0,
    forecast: @forecast(deal),
  }
}

// ## Taking a step

pub fn Model.actor(self, step: Step) -> Person {
  match step {
    :wait(_) => panic("nobody makes time pass")
    :on_deal(:its_rep, deal, _) => @deals[picked(@deals, deal)].rep
    :on_deal(:named(who), _, _) | :open(who, _) | :add_stage(who) | :on_stage(who, _, _) => who
  }
}

// The name for whatever the next step adds or renames.
pub fn Model.new_name(self) -> Text { "Name {@step_count}" }

fn Model.new_fact(self) -> Fact { Fact { number: @step_count, text: @new_name() } }

// Returns false, and changes nothing, if the step should be refused.
pub fn Model.take_step(edit self, step: Step) -> Bool {
  if step is :wait(days) {
    for _ in 0..days { @pass_midnight() }
    return true
  }

  (before, who) = (copy self, @actor(step))
  match step {
    :wait(_) => never
    :open(_, customer) => @deals.push(Deal { rep: who, customer: picked(@customers, customer) })
    :on_deal(_, deal, change) => {
      index = picked(@deals, deal)
      if not @allows(who, @deals[index], change) { return false }
      @change_deal(index, change)
    }
    :add_stage(_) => {
      if who != :meg or @playbook.size == 10 { return false }
      @playbook.push(Stage { number: @step_count, name: @new_name(), facts: [@new_fact()] })
    }
    :on_stage(_, stage, change) => {
      index = picked(@playbook, stage)
      if who != :meg or (change is :remove_fact and @playbook[index].facts.size == 1) {
        return false
      }

      @change_stage(index, change)
    }
  }

  if @playbook != before.playbook {
    @playbook_history.push("{signature(who)} {before.playbook_news(step)}")
  }

  for index in 0..@deals.size {
    if @news(before, index) is some(news) { @deals[index].history.push("{signature(who)}{news}") }
  }

  @step_count += 1
  true
}

fn Model.pass_midnight(edit self) {
  @today += 1
  for index in 0..@deals.size {
    deal = copy @deals[index]
    facts = @lost_on(@today, deal).map(fact => Text("“{fact.text}”")).join(" and ")
    if facts.is_empty() { continue }

    (from, to) = (@level_on(@today - 1, deal, @present(deal)), @level(deal, @present(deal)))
    move = describe_move(@stage_name(from), @stage_name(to), true)
    @deals[index].history.push(
      "{date_of(@today)}T00:00:00.000Z Confirmation of {facts} expired{move}"
    )
  }
}

fn signature(who: Person) -> Text { "{who.name} ({who.name}@example.com)" }

fn Model.word(self, deal: Deal, buyer: Pick, fact: Pick, ago: DaysAgo) -> Word {
  (buyers, facts) = (@customers[deal.customer].buyers, @playbook.flat_map(it => it.facts))
  speaker = buyers[picked(buyers, buyer)]
  Word {
    buyer: speaker.number,
    buyer_name: speaker.name,
    fact: facts[picked(facts, fact)],
    day: @today - ago,
  }
}

// The words that "Still holds" would add.
fn Model.words_again(self, deal: Deal, pick: Pick, ticks: Ticks, ago: DaysAgo) -> List<Word> {
  buyer = deal.words[picked(deal.words, pick)].buyer
  listed = @playbook
    .flat_map(it => it.facts)
    .filter(fact => deal.words.any(it => it.buyer == buyer and it.fact.number == fact.number))
  ticked(listed, ticks).map(fact => {
    Word { buyer, buyer_name: @buyer_name(deal, buyer), fact, day: @today - ago }
  })
}

fn Model.may_add(self, deal: Deal, word: Word) -> Bool {
  is_repeat = deal.words.any(
    it => it.buyer == word.buyer and it.fact.number == word.fact.number and it.day >= word.day
  )
  @present(deal).has(word.buyer) and not is_repeat
}

fn Model.allows(self, who: Person, deal: Deal, change: DealStep) -> Bool {
  if who != deal.rep and who != :meg { return false }

  match change {
    :mark_left_or_back(_) | :add_contact | :rename_contact(_) => true
    :reopen => deal.status != "open"
    _ if deal.status != "open" => false
    :confirm(buyer, fact, ago) => who == deal.rep and @may_add(deal, @word(deal, buyer, fact, ago))
    :still_holds(word, ticks, ago) => {
      words = @words_again(deal, word, ticks, ago)
      who == deal.rep and words.size > 0 and words.all(it => @may_add(deal, it))
    }
    :withdraw(_) => who == deal.rep
    :hand_to(rep) => who is :meg and (rep != who or rep == deal.rep)
    :win =>
      who == deal.rep and @playbook.size > 0 and @level(deal, @present(deal)) == @playbook.size
    :rename_customer | :raise_value | :lose => true
  }
}

fn Model.change_deal(edit self, index: Int, change: DealStep) {
  var deal = @deals[index]
  var customer = @customers[deal.customer]
  match change {
    :confirm(buyer, fact, ago) => deal.words.push(@word(deal, buyer, fact, ago))
    :still_holds(word, ticks, ago) => deal.words.append(@words_again(deal, word, ticks, ago))
    :withdraw(word) => deal.words.remove(picked(deal.words, word))
    :mark_left_or_back(pick) => {
      edit buyer = customer.buyers[picked(customer.buyers, pick)]
      buyer.has_left = not buyer.has_left
    }
    :add_contact => customer.buyers.push(Buyer { number: @step_count, name: @new_name() })
    :rename_contact(pick) => customer.buyers[picked(customer.buyers, pick)].name = @new_name()
    :rename_customer => customer.name = @new_name()
    :raise_value => deal.value += 1
    :hand_to(rep) => deal.rep = rep
    :win => deal.status = "won"
    :lose => deal.status = "lost"
    :reopen => deal.status = "open"
  }

  @customers[deal.customer] = customer
  @deals[index] = deal
}

fn Model.change_stage(edit self, index: Int, change: StageStep) {
  match change {
    :add_fact => @playbook[index].facts.push(@new_fact())
    :reword_fact => @playbook[index].facts[0].text = @new_name()
    :set_lifetime(days) => @playbook[index].facts[0].lifetime = days.map(it => Int(it))
    :remove_fact => @playbook[index].facts.remove(0)
    :rename => @playbook[index].name = @new_name()
    :move_before(pick) => {
      next = picked(@playbook, pick)
      stage = @playbook.remove(index)
      @playbook.insert(if next > index { next - 1 } else { next }, stage)
    }
    :move_last => {
      stage = @playbook.remove(index)
      @playbook.push(stage)
    }
    :remove => @playbook.remove(index)
  }
}

// What the playbook's history says of a step that's about to change it.
fn Model.playbook_news(self, step: Step) -> Text {
  new = @new_name()
  :on_stage(_, pick, change) = step else return "added the stage {new}, which requires “{new}”"
  stage = @playbook[picked(@playbook, pick)]
  (name, fact) = (stage.name, stage.facts[0].text)
  match change {
    :add_fact => "added “{new}” to {name}"
    :reword_fact => "reworded “{fact}” to “{new}”, in {name}"
    :set_lifetime(days) => {
      (from, to) = (in_days(stage.facts[0].lifetime), in_days(days.map(it => Int(it))))
      "changed the lifetime of “{fact}” from {from} to {to}, in {name}"
    }
    :remove_fact => "removed “{fact}” from {name}"
    :rename => "renamed the stage {name} to {new}"
    :move_before(next) =>
      "moved the stage {name} to just before {@playbook[picked(@playbook, next)].name}"
    :move_last => "moved the stage {name} to the end"
    :remove => "removed the stage {name}"
  }
}

fn in_days(lifetime: Int?) -> Text {
  match lifetime {
    none => "none"
    some(1) => "1 day"
    some(days) => "{days} days"
  }
}

// What follows the signature in the deal's new entry, or none if it doesn't get one.
fn Model.news(self, before: Model, index: Int) -> Text? {
  deal = @deals[index]
  earlier = before.deals.get(index) else return ""
  (from, to) = (before.level(earlier, before.present(earlier)), @level(deal, @present(deal)))
  (left, reached) = (before.playbook.get(from - 1), @playbook.get(to - 1))
  if earlier.status == "open" and left?.number != reached?.number {
    return describe_move(left?.name else "Unconfirmed", reached?.name else "Unconfirmed", to < from)
  }

  // A new contact isn't news, but any other change to the customer is.
  (was, now) = (before.customers[deal.customer], @customers[deal.customer])
  is_same_customer = now.name == was.name and now.buyers[..was.buyers.size] == was.buyers
  if deal == earlier and is_same_customer { none } else { "" }
}

pub fn describe_move(from: Str, to: Str, is_slip: Bool) -> Text {
  ": {if is_slip { "down" } else { "up" }} from {from} to {to}"
}
