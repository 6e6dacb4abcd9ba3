import ./history { Change }
import ./relay { with_process }

// The keys of entry 1 after the changes. Entry 2 has to be left alone.
fn keys_after(changes: [Change]) -> Text {
  with_process(() => {
    module = OldModule.new(none)
    var roster = Roster.new()
    roster.apply(:change("1", :add("Apple")), module)
    roster.apply(:change("2", :add("Other")), module)
    for change in changes { roster.apply(:change("1", change), module) }

    roster.apply(:age, module)
    expect roster.keys_of("2") == ["other"]
    roster.keys_of("1").sorted().join(" ")
  })
}

test keys_after {
  [:pick, :hide, :show]                     => "apple"
  [:hide, :alias("Fruit"), :alias("FRUIT")] => "apple fruit"
  [:alias("Fruit"), :rename("Péar")]        => "fruit pear"
  [:alias("Fruit"), :unalias("fruit!")]     => "apple"
  [:alias("Apple"), :unalias("Apple")]      => "apple"
  [:alias("Fruit"), :delete]                => ""
  [:alias("Fruit"), :delete, :add("Pear")]  => "pear"
}
