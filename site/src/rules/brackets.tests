test opening_brackets {
  "(low) (on TV (muted)) Hi (beat)" => "(low) (on TV (muted))"
  "(low) (never closed"             => "(low)"
  "(low)) (beat)"                   => "(low)"
  "Hi (low)"                        => ""
}

test outside_brackets {
  "MARA (30s, in a\nwet coat) steers\nthe ferry" => "MARA  steers"
  "TEO (the cook (retired)) waits"               => "TEO  waits"
  "ANN (never\nclosed"                           => "ANN "
  "ANN (low)) one (two"                          => "ANN two"
  "ANN (low)) one\n(two"                         => "ANN "
}
