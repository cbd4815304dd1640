// What a scan does with the matches that it finds.
import ./bits { take_first_bit }
import ./goals { Goal }
import ./podiums { Podium }
import ./signature { Height }
import ./tallies { Tally, are_on_a_ridge }
import ./terrain

// Counts matches, and keeps some of them. Each comes with a stretch of the ridge that holds it,
// which begins at `origin`, and its start counts from there.
pub trait Keeper: Owned {
  // What it was asked to keep, which no match changes.
  type Terms: Copy + Owned
  spec terms(self) -> Self.Terms

  spec is_for(self, goal: Goal) -> Bool
  spec times_found(self, start: Size) -> Int

  take_all(edit self, goal: ProofOnly<Goal>, origin: Size, ridge: [Height], starts: [Size])
    proved require @is_for(goal), terrain.is_ground(goal.seed, origin, ridge)
    proved require every start in starts { origin + start <= Size.largest() }
    claim @is_for(goal), identical(@terms(), (old self).terms())
    claim every at: Size {
      @times_found(at) == (old self).times_found(at) + starts.count(start => origin + start == at)
    }

  // Takes a match for each bit.
  take_marked(edit self, goal: ProofOnly<Goal>, origin: Size, ridge: [Height], marks: u64)
    proved require @is_for(goal), terrain.is_ground(goal.seed, origin, ridge)
    proved require are_on_a_ridge(origin, marks)
    claim @is_for(goal), identical(@terms(), (old self).terms())
    claim every at: Size {
      @times_found(at) == (old self).times_found(at) + Int(has_bit(marks, at - origin))
    }
}

pub spec fn is_new<K: Keeper>(keeper: K, goal: Goal) -> Bool {
  keeper.is_for(goal) and every at: Size { keeper.times_found(at) == 0 }
}

// The keeper has gained each match that starts in from..to once, and nothing else.
pub spec fn adds_matches<K: Keeper>(was: K, now: K, goal: Goal, from: Int, to: Int) -> Bool {
  now.is_for(goal) and identical(now.terms(), was.terms()) and every at: Size {
    now.times_found(at) == was.times_found(at) + Int(from <= at < to and goal.is_at(at))
  }
}

pub Tally is Keeper {
  Terms = Size
  spec fn terms(self) -> Size { @keep }
  spec fn is_for(self, _goal: Goal) -> Bool { true }
  spec fn times_found(self, start: Size) -> Int { @times_added(start) }

  fn take_all(edit self, _goal: ProofOnly<Goal>, origin: Size, _ridge: [Height], starts: [Size]) {
    @add_all(origin, starts)
  }

  inline fn take_marked(
    edit self,
    _goal: ProofOnly<Goal>,
    origin: Size,
    _ridge: [Height],
    marks: u64,
  ) {
    @add_marked(origin, marks)
  }
}

pub Podium is Keeper {
  Terms = (Size, List<Int>)
  spec fn terms(self) -> (Size, List<Int>) { (@keep, @contest.scribble) }
  spec fn is_for(self, goal: Goal) -> Bool { @contest.seed == goal.seed }
  spec fn times_found(self, start: Size) -> Int { @times_added(start) }

  fn take_all(edit self, _goal: ProofOnly<Goal>, origin: Size, ridge: [Height], starts: [Size]) {
    for start in starts { @add(origin, ridge, start) }
  }

  fn take_marked(edit self, _goal: ProofOnly<Goal>, origin: Size, ridge: [Height], marks: u64) {
    var rest = marks
    while rest != 0 {
      invariant every bit in 0..64 {
        if has_bit(rest, bit) { has_bit(marks, bit) }
      }

      invariant every at: Size {
        @times_added(at) + Int(has_bit(rest, at - origin))
          == (old self).times_added(at) + Int(has_bit(marks, at - origin))
      }

      @add(origin, ridge, take_first_bit(edit rest))
    }
  }
}
