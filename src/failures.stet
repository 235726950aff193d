// For work that goes on after a part of it has failed, and in the end fails as that part did.
import error

pub type Failures { pub readonly first: error.Error? }

pub fn Failures.new() -> Failures { Failures { first: none } }

pub fn Failures.note<E: Shown>(edit self, failure: E) {
  if @first is none { @first = error.other("{failure}") }
}

pub fn Failures.fail_if_any(self) {
  if @first is some(failure) { fail failure }
}
