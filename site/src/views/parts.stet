// Small pieces that several views share.
import ../rules/priority { Force }

pub table force_class(force: Force) -> Literal {
  :yields    => "yields"
  :overrides => "overrides"
  :mentions  => "mentions"
}
