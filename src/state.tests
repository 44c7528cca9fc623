test may_follow {
  none, :in_use       => true
  :in_use, :in_use    => true
  :waiting, :removing => true
  :removing, none     => true
  none, :removing     => false
  :in_use, :removing  => false
  :in_use, none       => false
  :waiting, :in_use   => false
}
