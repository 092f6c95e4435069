fn reading(typed: Str) -> Text { "{read_serial(typed) catch refusal { return refusal.name }}" }

test reading {
  "1"                    => "1"
  "9999"                 => "9999"
  " 007 "                => "7"
  "0"                    => "out_of_range"
  "10000"                => "out_of_range"
  "-3"                   => "out_of_range"
  "99999999999999999999" => "out_of_range"
  "7.5"                  => "not_whole"
  "1e3"                  => "not_whole"
  "7 5"                  => "not_whole"
  "-"                    => "not_whole"
  "seven"                => "not_whole"
  ""                     => "blank"
  "  "                   => "blank"
}
