// Turns a line such as `size=1,2,4 * (mode=a,b & depth=3,5)` into numbered, labeled cases.

pub module

import scan
import ./core/cursor { Cursor }
import ./core/folder_reader { Address }
import ./core/folders { FolderLabeler, is_folder_name }
import ./core/hand { Hand, dealt_to }
import ./core/labels { Labeler }
import ./core/odometer { precedes }
import ./core/parser
import ./core/plan { Plan }
import ./core/seeker { Seeker }
import ./core/setting { are_distinct, are_same, lookup }
import ./core/value

// A number, a Bool or a text.
pub type Value = value.Value
pub type Number = value.Number

// A name and its value.
pub type Setting = setting.Setting

// Says what's wrong with a sweep's text, and at which line and column.
pub type ParseError = scan.ParseError

// A description of some cases. It's cheap to copy.
pub type Sweep {
  internal readonly plan: Frozen<Plan>,
  internal readonly labeler: Frozen<Labeler>,
  internal readonly folders: Frozen<FolderLabeler>?,  // It's none unless they were asked for.
}
  claim @labeler.suits(@plan)

// Reads a sweep. Every mistake in it is reported here, before there are any cases.
//
// Conditions can leave a setting with just one value. If it's a crossed list and its own exclusions
// do that, it's always kept out of the labels. To find any other, this tries up to `look_ahead`
// combinations. If the sweep has more, the setting stays in.
//
// With `folder_labels`, the sweep's labels can all name a folder, as in `size=2,mode=a`.
pub fn parse(text: Str, look_ahead: Size = 100_000, folder_labels: Bool = false) -> Sweep
    fails ParseError uses nothing {
  claim terminates
  claim if succeeds { (result.folders is not none) == folder_labels }

  root = Frozen.of(parser.parse(text))
  labeler = Frozen.of(Labeler.new(root, look_ahead))
  folders = if folder_labels { some(Frozen.of(FolderLabeler.new(root, labeler))) } else { none }
  Sweep { plan: root, labeler, folders }
}

// Returns an iterator over the cases, which makes each one only when it's asked for.
pub fn Sweep.cases(self) -> Cases {
  claim identical(result.sweep, self) and result.yielded == 0
  claim every settings: [Setting] { result.has_ahead(settings) == @plan.describes(settings) }

  Cases { sweep: self, cursor: Cursor.new(), yielded: 0 }
}

// The cases that a sweep has yet to yield.
pub type Cases { internal readonly sweep: Sweep, cursor: Cursor, internal readonly yielded: Int }

internal spec fn Cases.has_ahead(self, settings: [Setting]) -> Bool {
  @cursor.has_ahead(@sweep.plan, settings)
}

pub Cases is Iterator {
  fn next(edit self) -> Case? uses nothing {
    claim identical(@sweep, old @sweep)
    claim if result is some(case) { are_distinct(case.settings) }
    claim if result is some(case) { @sweep.has_labeled(case) }
    claim if result is some(case) { case.number == old @yielded + 1 and @yielded == case.number }

    // No case is repeated or skipped, they come in order, and it stops only when none is left.
    claim if result is some(case) { (old self).has_ahead(case.settings) }
    claim every other: [Setting] {
      if result is some(case) {
        @has_ahead(other) == ((old self).has_ahead(other) and not are_same(case.settings, other))
          and if @has_ahead(other) {
            precedes(@sweep.plan.route(case.settings), @sweep.plan.route(other))
          }
      } else {
        not (old self).has_ahead(other) and not @has_ahead(other)
      }
    }

    while not @cursor.is_done() {
      invariant every other: [Setting] { @has_ahead(other) == (old self).has_ahead(other) }

      settings = @cursor.step(@sweep.plan) else continue
      @yielded += 1
      return @sweep.labeled(@yielded, settings)
    }

    none
  }
}

// Returns how many cases a walk gives.
pub fn Sweep.count(self) -> Int fails CaseError uses nothing {
  Seeker.new(@plan).count() else fail CaseError.too_large
}

// Returns the case that has this number.
pub fn Sweep.case(self, number: Int) -> Case fails CaseError uses nothing {
  claim if succeeds { result.number == number >= 1 }
  claim if succeeds { @has_labeled(result) }

  if number < 1 { fail CaseError.number_below_one(number) }

  var seeker = Seeker.new(@plan)
  if not seeker.seek(number - 1) { fail CaseError.past_the_end(number, seeker.passed) }
  @labeled(number, seeker.settings())
}

// Returns the case that has this label, written exactly as the sweep gives it.
pub fn Sweep.case_labeled(self, label: Str) -> Case fails CaseError uses nothing {
  claim if succeeds { result.label == label and @has_labeled(result) }

  address = @address_of(label) else fail CaseError.unknown_label(label)
  case = match address {
    :number(number) => @case(number) catch _ { fail CaseError.unknown_label(label) }
    :settings(settings) => {
      if not @plan.gives(settings) { fail CaseError.unknown_label(label) }

      var seeker = Seeker.new(@plan)
      if not seeker.seek_case(settings) { fail CaseError.too_large }
      @labeled(seeker.passed + 1, seeker.settings())
    }
  }

  if case.label != label { fail CaseError.unknown_label(label) }
  case
}

fn Sweep.address_of(self, label: Str) -> Address? {
  if @folders is some(folders) { return folders.reader.address_of(label) }
  :settings(try @labeler.settings_for(label))
}

// Returns an iterator over the cases that have this number or a higher one.
pub fn Sweep.cases_from(self, start: Int) -> Share fails CaseError uses nothing {
  claim fails == (start < 1)
  claim every number in 1..=Int.max_value() {
    if succeeds { result.is_due(number) == (number >= start) }
  }

  @share(1, 1, start)
}

// Returns an iterator over one worker's cases. They're dealt in turn, and workers count from 1. It
// leaves out those whose numbers are below `start`.
pub fn Sweep.share(self, worker: Int, workers: Int, start: Int = 1) -> Share fails CaseError
    uses nothing {
  claim succeeds == (1 <= worker <= workers and start >= 1)
  claim every number in 1..=Int.max_value() {
    if succeeds {
      result.is_due(number) == (number >= start and dealt_to(number, workers) == worker)
    }
  }

  if not (1 <= worker <= workers) { fail CaseError.no_such_worker(worker, workers) }
  if start < 1 { fail CaseError.start_below_one(start) }

  Share { sweep: self, seeker: Seeker.new(@plan), hand: Hand.new(worker, workers, start) }
}

// The cases that a worker, or a resumed walk, has yet to get.
pub type Share { sweep: Sweep, seeker: Seeker, hand: Hand }

// Whether the share has yet to come to this number. The sweep may have no such case.
internal spec fn Share.is_due(self, number: Int) -> Bool { @hand.has(number) }

pub Share is Iterator {
  fn next(edit self) -> Case? uses nothing {
    claim if result is some(case) { @sweep.has_labeled(case) }

    // A case has the lowest number that was due, and the others stay due.
    claim if result is some(case) { (old self).is_due(case.number) }
    claim every other in 1..=Int.max_value() {
      if result is some(case) {
        @is_due(other) == ((old self).is_due(other) and other != case.number)
          and if @is_due(other) { other > case.number }
      }
    }

    number = try @hand.next()
    if not @seeker.seek(number - 1) { return none }
    @sweep.labeled(number, @seeker.settings())
  }
}

fn Sweep.labeled(self, number: Int, take settings: List<Setting>) -> Case {
  claim result.number == number and result.settings == old settings and @has_labeled(result)

  label = match @folders {
    some(folders) => folders.label(number, settings)
    none => @labeler.label(settings)
  }

  Case { number, label, settings }
}

// The case's label is the one for its settings, or a folder label that leads back to it.
internal spec fn Sweep.has_labeled(self, case: Case) -> Bool {
  match @folders {
    some(folders) =>
      is_folder_name(case.label) and folders.leads_to(case.label, case.number, case.settings)
    none => @labeler.is_label(case.label, case.settings)
  }
}

// One set of settings. Cases are numbered from 1, and no two in a sweep have the same label.
pub data Case { number: Int, label: Text, settings: List<Setting> }

// Returns a setting's value, or none if this case doesn't have that setting.
pub fn Case.get(self, name: Str) -> read Value? {
  from self

  lookup(@settings, name)
}

// Returns a setting that's a whole number, such as 12 or 1e6.
pub fn Case.int(self, name: Str) -> Int fails SettingError {
  @needed(name).to_int() else fail SettingError.not_an_int(name)
}

// Returns the float that's nearest to a setting's number.
pub fn Case.float(self, name: Str) -> F64 fails SettingError {
  @needed(name).to_float() else fail SettingError.not_a_float(name)
}

pub fn Case.bool(self, name: Str) -> Bool fails SettingError {
  @needed(name).to_bool() else fail SettingError.not_a_bool(name)
}

// Returns a setting of any type as it was written, without quotes.
pub fn Case.text(self, name: Str) -> Text fails SettingError { "{@needed(name)}" }

fn Case.needed(self, name: Str) -> read Value fails SettingError {
  from self

  @get(name) else fail SettingError.missing(name)
}

// Why a case couldn't give a setting. Each holds the setting's name.
pub type SettingError = missing(Text) | not_an_int(Text) | not_a_float(Text) | not_a_bool(Text)

pub SettingError is Shown {
  fn text(self) -> Text {
    match self {
      :missing(name) => "this case doesn't set {name}"
      :not_an_int(name) => "{name} isn't a whole number that fits in an Int"
      :not_a_float(name) => "{name} isn't a number that fits in a float"
      :not_a_bool(name) => "{name} isn't true or false"
    }
  }
}

// Why a sweep couldn't give a count, a case or some of its cases.
pub type CaseError =
  | number_below_one(Int)
  | past_the_end(Int, Int)  // The number that was asked for, and the count.
  | unknown_label(Text)
  | no_such_worker(Int, Int)  // The worker, and how many there are.
  | start_below_one(Int)
  | too_large

pub CaseError is Shown {
  fn text(self) -> Text {
    match self {
      :number_below_one(number) => "there's no case {number}, since cases are numbered from 1"
      :past_the_end(number, count) => "there's no case {number}, since the sweep's count is {count}"
      :unknown_label(label) => "no case has the label `{label}`"
      :no_such_worker(worker, workers) =>
        "there's no worker {worker} of {workers}, since workers go from 1 to how many there are"
      :start_below_one(start) => "a walk can't start from {start}, since cases are numbered from 1"
      :too_large => "the answer is too large, since case numbers end at {Int.max_value()}"
    }
  }
}
