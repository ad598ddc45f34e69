// What a card says about its stretch of road, and what each kind of change does to that.
import json { Json }
import ./span { Span }

pub table Status | label: Str {
  requested      | "Requested"
  staked         | "Staked"
  checked        | "Checked"
  built          | "Built"
}

pub Status is Json

// Whether there are stakes in the ground that nothing has been built to yet.
pub fn Status.has_stakes(self) -> Bool { self is :staked | :checked }

// Whether a machine can get through, by following checked stakes or driving over finished work.
pub fn Status.is_ready(self) -> Bool { self is :checked | :built }

pub table Status.next(self) -> Status? {
  :requested => :staked
  :staked    => :checked
  :checked   => :built
  :built     => none
}

// Work goes forward one step at a time. Anything can start over, and a check can be withdrawn.
pub table can_move(from: Status, to: Status) -> Bool {
  :requested or :checked        | :staked    => true
  :staked                       | :checked   => true
  :checked                      | :built     => true
  :staked or :checked or :built | :requested => true
  _                             | _          => false
}

claim can_move(:requested, :staked) and can_move(:staked, :checked) and can_move(:checked, :built)

// No card is ever stuck, since it can always be sent back to start again.
claim every status: Status { status == :requested or can_move(status, :requested) }

pub type Revision = Int where it >= 1

// Revisions count up by one, so only a damaged file comes near this.
pub const last_revision = 999_999

// `revision` is the drawing that governs the stretch now. If the stretch was built before that was
// issued, `built_to` is the older drawing that it was built to, and it's flagged until it's
// accepted.
pub data State {
  status: Status,
  revision: Revision,
  built_to: Revision? = none,
  is_accepted: Bool = false,
} where if built_to is none { not is_accepted } else { status == :built }

pub State is Json

pub fn State.is_flagged(self) -> Bool { @built_to is not none and not @is_accepted }

// Every card in a strip keeps to this. It isn't a `where`, since a saved type's can't be narrowed.
pub fn State.has_sound_revisions(self) -> Bool {
  @revision <= last_revision and (@built_to else 0) < @revision
}

pub data Card { span: Span, state: State }
pub Card is Json

pub type Change =
  | move(from: Status, to: Status)
  | damage
  | redesign(Revision)
  | accept  // Lets flagged work stand as it was built.

pub Change is Json

// A change leaves alone any stretch that it doesn't apply to.
pub fn State.after(self, change: Change) -> State {
  // Nothing is checked that wasn't staked, and nothing is built on stakes that weren't checked.
  claim if result.status == :checked { @status is :staked | :checked }
  claim if result.status == :built { @status is :checked | :built }

  // Stakes never pass from one drawing to another.
  claim if result.status.has_stakes() { result.revision == @revision }

  // An old drawing never comes back.
  claim result.revision >= @revision

  // Work is built to the drawing of its stakes, and remembers that for as long as it stays built.
  claim if result.status == :built {
    (result.built_to else result.revision) == (@built_to else @revision)
  }

  // A flag only goes when the work is accepted, or is sent back to be done again.
  claim if @is_flagged() and not result.is_flagged() {
    change == :accept or change == :move(:built, :requested)
  }

  match change {
    :move(from, to) if @status == from and can_move(from, to) => State {
      status: to,
      revision: @revision,
    }
    :damage if @status.has_stakes() => State { status: :requested, revision: @revision }
    :redesign(revision) if revision <= @revision or revision > last_revision => self
    :redesign(revision) if @status == :built => State {
      status: :built,
      revision,
      built_to: @built_to else @revision,
    }
    :redesign(revision) => State { status: :requested, revision }
    :accept if @is_flagged() => State { ..self, is_accepted: true }
    else => self
  }
}

test "work can't skip a step" {
  requested = State { status: :requested, revision: 1 }
  expect requested.after(:move(:requested, :staked)).status == :staked
  expect requested.after(:move(:requested, each(Status.checked, Status.built))) == requested
  expect requested.after(:move(:staked, :checked)) == requested
}

test "work that's flagged twice remembers the drawing that it was built to" {
  flagged = State { status: :built, revision: 1 }.after(:redesign(2)).after(:redesign(3))
  expect flagged == State { status: :built, revision: 3, built_to: 1 }
  expect flagged.after(:damage) == flagged
  accepted = flagged.after(:accept)
  expect accepted == State { ..flagged, is_accepted: true } and not accepted.is_flagged()
  expect accepted.after(:redesign(4)) == State { status: :built, revision: 4, built_to: 1 }
  expect each(flagged, accepted).after(:move(:built, :requested))
    == State { status: :requested, revision: 3 }
}
