// Builds that hand their scratch files down.
import server/scenarios { write_file }
import ./scene { marks, received, together, with_tool }

with scenarios

type Nap = Int where 0 <= it <= 400

// It waits before and after it asks for `lib`, directly or through `middle`.
data App { is_link: Bool, is_deep: Bool, before: Nap, after: Nap }
type Apps = List<App> where 2 <= it.size <= 3

test "however builds overlap, each gets what it would get alone, and builds that once" (
  apps: Apps,
  lib_time: Nap,
) {
  set_time_limit(120s)
  with_tool(() => {
    write_file("middle.steps", "need:lib")
    write_file("lib.steps", "mark:x nap:{lib_time} need:obj")
    write_file("obj.inputs", "$CONF")
    write_file("obj.steps", "copy:$CONF")
    for i in 0..apps.size { write_file("conf{i}", "{i}") }

    calls = List.filled_by(apps.size, i => {
      app = apps[i]
      hand = if app.is_link { "hand-link" } else { "hand-copy" }
      second = if app.is_deep { "middle" } else { "lib" }
      steps = "{hand}:conf{i} nap:{app.before} need:lib need:{second} nap:{app.after}"
      "app{i} -- steps {steps}"
    })

    for i, result in together(calls) { expect received(result) == "{i}{i}" }
    expect marks().size == apps.size
  })
}
