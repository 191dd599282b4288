// Each request, played from its burial to its verdict. The figures are exact for these layers, and
// vary by a point or two with others.
import shading { vec2 }
import ./advice { for_visitor }
import ./exhibit { Exhibit, Pointer }
import ./mineral { Mineral }
import ./report { Report }
import ./testing/play { fill_usual_grave, judged, soak, standing, taken_on }

test "however long a request waits, its ages go as they would have with no request" {
  set_time_limit(4m)
  var asked = taken_on(:green_shell), unasked = Exhibit(:shell, visit: asked.visit)
  fill_usual_grave(edit unasked)
  for _ in 0..100 {
    asked.step(Pointer { at: vec2(72.0, 34.0), is_pressed: true })
  }

  expect for_visitor(Report.of(asked)) == "Choose the first water, then press Play."
  for until in [0, 2] {
    report = soak(edit asked, :copper, 3, until)
    expect Report { ..report, request: none } == soak(edit unasked, :copper, 3, until)
    expect asked.ages?.ground == unasked.ages?.ground
  }
}

test "copper 3 makes a green shell by 40 million years, and silica doesn't" {
  set_time_limit(4m)
  var green = taken_on(:green_shell), blue = taken_on(:green_shell)
  expect standing(soak(edit green, :copper, 3, until: 30)) == ["Kept 81% missed", "Copper 100%"]
  expect standing(soak(edit green, :copper, 3, until: 40)) == ["Kept 96%", "Copper 100%"]
  _ = soak(edit green, :copper, 3, until: 60)
  expect judged(green) == (some(:accepted), ["Kept 98%", "Copper 100%"])

  _ = soak(edit blue, :silica, 4, until: 60)
  expect judged(blue) == (some(:not_quite), ["Kept 99%", "Copper 0% missed"])
}

test "a log takes three colors if the water is changed early" {
  set_time_limit(4m)
  var shown = taken_on(:three_color_log)
  _ = soak(edit shown, :silica, 4, until: 4)
  _ = soak(edit shown, :iron, 3, until: 10)
  _ = soak(edit shown, :copper, 3, until: 60)
  expect judged(shown) == (some(:accepted), ["Kept 100%", "Silica 33%", "Iron 33%", "Copper 32%"])
}

fn rainbow(million_years_each: Int) -> Exhibit {
  var shown = taken_on(:rainbow_shell)
  for k, mineral in Mineral.all {
    _ = soak(
      edit shown,
      mineral,
      3,
      until: if mineral == :manganese { 60 } else { (k + 1) * million_years_each },
    )
  }

  shown
}

test "a shell is a rainbow if its mineral is changed every 5 million years" {
  set_time_limit(4m)
  expect judged(rainbow(5))
    == (
      some(:accepted),
      ["Kept 98%", "Silica 24%", "Calcite 24%", "Iron 19%", "Copper 12%", "Manganese 19%"],
    )
}

test "changing it every 10 leaves no room for the last two" {
  set_time_limit(4m)
  expect judged(rainbow(10))
    == (
      some(:not_quite),
      [
        "Kept 97%",
        "Silica 45%",
        "Calcite 34%",
        "Iron 13%",
        "Copper 5% missed",
        "Manganese under 1% missed",
      ],
    )
}

test "silica 6 makes a geode of a bone, but not until its crust has closed" {
  set_time_limit(4m)
  var shown = taken_on(:geode_bone)
  _ = soak(edit shown, :silica, 6, until: 30)
  early = judged(shown)
  _ = soak(edit shown, :silica, 6, until: 60)
  expect [early, judged(shown)] == [
    (some(:not_quite), ["Kept 85%", "Hollow 11%", "Crust 93% sealed missed"]),
    (some(:accepted), ["Kept 88%", "Hollow 12%", "Crust 100% sealed"]),
  ]
}

test "a log that rots under sand fills with agate in time" {
  set_time_limit(4m)
  var shown = Exhibit(:bone)
  shown.obey(:take_on(:agate_log))
  for _ in 0..6 { shown.obey(:flood) }
  while shown.stage() == :burying { shown.step(none) }
  _ = soak(edit shown, :silica, 1, until: 12)
  early = standing(soak(edit shown, :silica, 4, until: 40))
  _ = soak(edit shown, :silica, 4, until: 60)
  expect (early, judged(shown))
    == (["Rotted 80%", "Hollow 31% missed"], (some(:accepted), ["Rotted 80%", "Hollow 16%"]))
}

test "a bone is only flawless with a spring above its shaft" {
  set_time_limit(4m)
  var plain = taken_on(:flawless_bone), helped = taken_on(:flawless_bone)
  _ = soak(edit plain, :manganese, 4, until: 60)
  above_shaft = Pointer { at: vec2(72.0, 34.0), is_pressed: true }
  _ = soak(edit helped, :manganese, 4, until: 20, pointer: above_shaft)
  _ = soak(edit helped, :manganese, 4, until: 60)
  expect [judged(plain), judged(helped)]
    == [(some(:not_quite), ["Finest detail 78% missed"]), (some(:accepted), ["Finest detail 85%"])]
}
