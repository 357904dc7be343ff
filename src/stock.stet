// The herring that are really in the sea, counted fish by fish in a ledger for each year class.
import ./biology { Severity, Tonnes, adult_age, grams_per_tonne, max_age, max_harvest, traits }

// A trillion is far more than any year can hatch.
pub type Fish = Int where 0 <= it <= 1_000_000_000_000

// The fish that hatched in one year.
pub type YearClass {
  pub readonly year: Int,
  pub readonly age: Size,
  pub readonly hatched: Fish,
  pub readonly caught: Fish,
  pub readonly died: Fish,
  pub readonly alive: Fish,
}
  // Every fish that hatched has been caught, has died or is still swimming.
  claim @hatched == @caught + @died + @alive

// Whether `after` is the same class as `before`, and has done nothing but lose fish.
pub spec fn has_only_shrunk(before: YearClass, after: YearClass) -> Bool {
  after.year == before.year
    and after.hatched == before.hatched
    and after.caught >= before.caught
    and after.died >= before.died
    and after.alive <= before.alive
}

// Whether the deaths between the two are just what such a winter kills of the fish that weren't
// caught. So no other loss can be passed off as a natural death.
pub spec fn died_naturally(before: YearClass, after: YearClass, severity: Severity) -> Bool {
  escaped = before.alive - (after.caught - before.caught)
  if before.age >= max_age { return after.died - before.died == escaped }
  after.died - before.died == escaped * traits(before.age).deaths * severity / 10_000
}

pub fn YearClass.grams(self) -> Int { @alive * traits(@age).grams }

fn YearClass.caught_grams_since(self, before: YearClass) -> Int {
  (@caught - before.caught) * traits(before.age).grams
}

// The fish that the nets can hold. Most young ones slip through.
fn YearClass.nettable(self) -> Fish { @alive * traits(@age).netted / 100 }

fn YearClass.nettable_grams(self) -> Int { @nettable() * traits(@age).grams }

fn YearClass.after_catch(self, count: Fish) -> YearClass {
  require count <= @alive

  YearClass { ..self, caught: @caught + count, alive: @alive - count }
}

fn YearClass.after_winter(self, severity: Severity) -> YearClass {
  deaths = if @age >= max_age { @alive } else { @alive * traits(@age).deaths * severity / 10_000 }
  YearClass { ..self, age: @age + 1, died: @died + deaths, alive: @alive - deaths }
}

// Every class that ever hatched, oldest first. One that has died out stays, to keep its ledger.
pub type Stock { pub readonly classes: List<YearClass> = [] }

pub fn Stock.new() -> Stock { Stock {} }

pub fn Stock.adult_tonnes(self) -> Tonnes {
  @classes.sum(class => if class.age >= adult_age { class.grams() } else { 0 }) / grams_per_tonne
}

// What a season took. `by_age` counts the fish, starting with the one-year-olds.
pub data Catch { tonnes: Tonnes, by_age: [Fish; max_age] }

// The weight of the fish that the ledgers have moved to `caught`.
pub spec fn grams_caught(before: [YearClass], after: [YearClass]) -> Int {
  range_list(0, min(before.size, after.size)).sum(at => after[at].caught_grams_since(before[at]))
}

// Catches up to `limit`, by taking the same share of each class's nettable fish.
pub fn Stock.fish(edit self, limit: Tonnes) -> Catch {
  claim result.tonnes <= limit
  claim result.tonnes == grams_caught(old @classes, @classes).ceil_div(grams_per_tonne)
  claim @classes.size == old @classes.size
  claim every at in 0..@classes.size {
    has_only_shrunk((old @classes)[at], @classes[at])
      and @classes[at].died == (old @classes)[at].died
  }

  nettable = @classes.sum(class => class.nettable_grams())
  wanted = min(limit * grams_per_tonne, nettable * max_harvest / 100)
  var by_age: [Fish; max_age] = [0; max_age], grams = 0
  spec before = @classes
  for at in 0..@classes.size {
    invariant grams * nettable <= wanted * before[..at].sum(class => class.nettable_grams())
    invariant if nettable == 0 { grams == 0 }
    invariant grams == grams_caught(before[..at], @classes[..at])

    class = @classes[at]
    count = share(class.nettable(), wanted, nettable)
    grams += count * traits(class.age).grams
    if count > 0 { by_age[class.age - 1] += count }
    @classes[at] = class.after_catch(count)
  }

  // Whole fish come to a few grams less than was wanted, so a full quota is rounded up to itself.
  Catch { tonnes: grams.ceil_div(grams_per_tonne), by_age }
}

fn share(count: Fish, part: Int, whole: Int) -> Fish {
  require 0 <= part <= whole

  if whole == 0 { 0 } else { count.mul_div(part, whole, :floor) else never }
}

// Each class loses its natural deaths and grows a year older, and then `year`'s young join them.
pub fn Stock.pass_winter(edit self, severity: Severity, year: Int, hatched: Fish) {
  claim @classes.size == old @classes.size + 1
  claim every at in 0..(old @classes).size {
    has_only_shrunk((old @classes)[at], @classes[at])
      and @classes[at].caught == (old @classes)[at].caught
      and @classes[at].age == (old @classes)[at].age + 1
      and died_naturally((old @classes)[at], @classes[at], severity)
  }

  claim @classes.last() is some(young)
    and young.year == year
    and young.age == 1
    and young.alive == young.hatched == hatched

  @classes = @classes.map(class => class.after_winter(severity))
  @classes.push(YearClass { year, age: 1, hatched, caught: 0, died: 0, alive: hatched })
}
