import ./fixtures { polar }

test is_ignored {
  ""                => true
  " \t"             => true
  "#"               => true
  "# 2100"          => true
  " \t#next"        => true
  "\u{a0}# a # b"   => true
  "next"            => false
  "next # a decade" => false
  ", # a comma"     => false
}

test parse {
  "split 20 30% 50"        => :order(:split(Split { mining: 20, copying: 30 }))
  "split 0 0 100"          => :order(:split(Split { mining: 0, copying: 0 }))
  "split 60 40 0"          => :order(:split(Split { mining: 60, copying: 40 }))
  "build .3 90"            => :order(:build(Plan { ring: polar, percent: 100 }))
  "BUILD 0.3 AU, 90° 40%"  => :order(:build(Plan { ring: polar, percent: 40 }))
  "stop 0.3 90"            => :order(:stop(polar))
  "stop all"               => :order(:stop_all)
  "scrap 0.3 90"           => :order(:scrap_ring(polar))
  "scrap mars 90"          => :order(:scrap_factories(:mars, 90))
  "send Mercury Venus"     => :order(:send(:mercury, :venus, 100))
  "send mercury saturn 10" => :order(:send(:mercury, :saturn, 10))
  "next"                   => :next(1)
  "next 1"                 => :next(1)
  "next 12"                => :next(12)
  "until 2100"             => :until(0)
  "Until 2600"             => :until(50)
  "ahead"                  => :ahead(10)
  "Ahead 1"                => :ahead(1)
  "undo"                   => :undo
  "back 2100"              => :back(0)
  "BACK 2600"              => :back(50)
  "y"                      => :yes
  " YES "                  => :yes
  "n"                      => :no
  "no"                     => :no
  "exit"                   => :quit
  "status"                 => :show(:status)
}

expect parse("dance") fails :unknown_command
expect parse("yes please") fails :unknown_command
expect parse("not yes") fails :unknown_command
expect parse("yet") fails :unknown_command
expect parse("split 50 50") fails :split_usage
expect parse("split 50 50 50") fails :split_usage
expect parse("split 110 -10 0") fails :split_usage
expect parse("build 0.3") fails :build_usage
expect parse("build 1.0 90") fails :bad_orbit
expect parse("build nan 90") fails :bad_orbit
expect parse("build 0.3 45") fails :bad_tilt
expect parse("build 0.3 90 0") fails :bad_percent
expect parse("build 0.3 90 101") fails :bad_percent
expect parse("stop") fails :stop_usage
expect parse("scrap mars") fails :scrap_usage
expect parse("send mars") fails :send_usage
expect parse("send mars pluto") fails :bad_planet
expect parse("send mars earth") fails :home_planet
expect parse("next 0") fails :next_usage
expect parse("next 99999999999999999999") fails :next_usage
expect parse("ahead 0") fails :ahead_usage
expect parse("ahead 1.5") fails :ahead_usage
expect parse("ahead 3 4") fails :ahead_usage
expect parse("undo 2") fails :unknown_command

test "back and until take just the start of a decade in the game" {
  year = each("", "2090", "2115", "2610", "3", "soon", "2100 2110", "-9223372036854775800")
  expect parse("back {year}") fails :back_usage
  expect parse("until {year}") fails :until_usage
}
