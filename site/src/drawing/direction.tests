test direction_of {
  "Feed the goose." => :ltr
  "שלום, Dot"       => :rtl
  "Dot, שלום"       => :ltr
  "12 «مرحبا»"      => :rtl
  "؟ Dot"           => :ltr
  "४२ שלום"         => :rtl
  "\u{fb2a}"        => :rtl
  "\u{1e900}"       => :rtl
  "猫"              => :ltr
  "١٢ 🧀 ؟"         => :letterless
  ""                => :letterless
}
