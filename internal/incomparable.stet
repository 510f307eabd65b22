// A field that stops the language from comparing its record. It takes no space.
//
// Private fields only stop `==` in other packages, and a ProofOnly stops it in this one too. But
// two stored functions compare their arguments in spite of both, so that reaches the trap, and
// panics. Put the field first, so that it does so whatever the others hold.
//
// Nothing reads unread, so its type doesn't matter. It holds an Int because with a ProofOnly<()>,
// Stet's prover gives up on the claims of calls that use a Ref.
pub type Incomparable { unread: ProofOnly<Int> = proof_only(0), trap: Trap = Trap {} }

pub inline fn Incomparable.new() -> Incomparable { Incomparable {} }

// A record needs a private field to have its own equals.
type Trap { empty: () = () }

Trap is Equal {
  fn equals(self, _other: Self) -> Bool {
    panic("a Ref or a RefSet can't be compared without its heap: use is_same")
  }
}
