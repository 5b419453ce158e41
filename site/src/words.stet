// How the page writes things.
import ./soles { Make }

pub fn dollars(amount: Int) -> Text {
  if amount < 0 { "−${(-amount).with_commas()}" } else { "${amount.with_commas()}" }
}

// The class that gives a sole its color.
pub table make_class(make: Make) -> Literal {
  :nicks(_)         => "make-nicks"
  :yours(:glued)    => "make-glued"
  :yours(:nailed)   => "make-nailed"
  :yours(:stitched) => "make-stitched"
  :yours(:welted)   => "make-welted"
  :yours(:heirloom) => "make-heirloom"
}

expect dollars(12_345) == "$12,345"
expect dollars(-60) == "−$60"
