// Makes up a disaster and plays it out. What it prints is a script, with the answers as comments,
// so a run with the same seed replays it exactly.
import random
import ./changes { Id, ShelterName }
import ./session { Session }
import ./script { Mistake }

const conditions = "network loss=30 repeat=10 delay=1..12 crash=1"
const given_names: List<Text> = ["Ana", "Bao", "Chidi", "Dara", "Emre", "Farah", "Goran", "Hana"]
const family_names: List<Text> = ["Silva", "Tran", "Okafor", "Walsh", "Yilmaz", "Haddad", "Novak"]

table Step       | weight: F64 {
  new_person     | 3.0
  same_again     | 5.0  // Someone who has moved on is registered a second time.
  true_claim     | 8.0
  mistaken_claim | 1.0
  retraction     | 2.0
  correction     | 2.0
  wait           | 8.0
  partition      | 0.5
  heal           | 1.0
  torn_save      | 0.3
  restart        | 2.0
}

type Person { name: Text, records: List<Id> }

type Drill {
  session: Session,
  rng: random.Rng,
  shelters: List<ShelterName>,
  people: List<Person> = [],  // Each has at least one registration.
  claims: List<Id> = [],
}

pub fn play(seed: Int, shelter_count: Size, step_count: Size) {
  require shelter_count > 0

  shelters = List.filled_by(shelter_count, at => ShelterName("s{at + 1}"))
  var drill = Drill { session: Session.new(seed), rng: random.stream(seed, 2), shelters }
  Console.print("# To replay this: evacuees run --seed {seed} FILE")
  drill.run("shelters {shelters.join(" ")}")
  drill.run(conditions)
  for _ in 0..step_count { drill.take_step() }

  drill.run("heal")
  for shelter in shelters { drill.run("restart {shelter}") }
  for line in ["status", "settle", "status", "s1: groups"] { drill.run(line) }
}

fn Drill.take_step(edit self) {
  shelter = @shelters[@rng.below(@shelters.size)]
  choice = @rng.weighted(Step.all.map(step => step.weight)) else panic("the weights are positive")
  step = if @people.is_empty() { Step.new_person } else { Step.all[choice] }
  match step {
    :new_person => {
      name = "{pick(edit @rng, given_names)} {pick(edit @rng, family_names)}"
      id = @ask(shelter, "register name=\"{name}\"") else return
      @people.push(Person { name, records: [id] })
    }
    :same_again => {
      at = @rng.below(@people.size)
      id = @ask(shelter, "register name=\"{@people[at].name}\"") else return
      @people[at].records.push(id)
    }
    :true_claim => {
      records = @people[@rng.below(@people.size)].records
      [first, second] = @rng.sample(records, min(records.size, 2)) else return
      if @ask(shelter, "claim {first} {second}") is some(id) { @claims.push(id) }
    }
    :mistaken_claim => {
      (first, second) = (@any_record(), @any_record())
      if @ask(shelter, "claim {first} {second} a guess") is some(id) { @claims.push(id) }
    }
    :retraction => if @rng.choice(@claims) is some(id) { @run("{shelter}: retract {id}") }
    :correction => {
      record = @any_record()
      @run("{shelter}: correct {record} phone=555-{@rng.between(100, 199).zero_pad(4)}")
    }
    :wait => @run("wait {@rng.between(1, 20)}")
    :partition => @run("partition {@rng.sample(@shelters, @shelters.size.ceil_div(2)).join(" ")}")
    :heal => @run("heal")
    :torn_save => @run("crash {shelter} saving {@rng.between(0, 100)}")
    :restart => @run("restart {shelter}")
  }
}

fn pick<T: Copy>(edit rng: random.Rng, items: [T]) -> T { items[rng.below(items.size)] }

fn Drill.any_record(edit self) -> Id { pick(edit @rng, @people[@rng.below(@people.size)].records) }

// Gives a shelter a staff command, and returns the id of the change if it made one.
fn Drill.ask(edit self, shelter: ShelterName, command: Str) -> Id? {
  earlier = @last_serial(shelter)
  @run("{shelter}: {command}")
  serial = try @last_serial(shelter)
  if serial != earlier { Id { shelter, serial } } else { none }
}

fn Drill.last_serial(self, shelter: Str) -> Int? {
  (try (try @session.simulation).node(shelter)).summary.last_serial(shelter)
}

fn Drill.run(edit self, line: Str) {
  Console.print(line)
  answers = @session.run_line(line) catch Mistake(mistake) {
    panic("a drill's line is valid: {mistake.message}")
  }

  for answer in answers { Console.print("#   {answer}") }
}
