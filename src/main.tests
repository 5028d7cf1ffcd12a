// Compares the whole server with the model, by every route at once. A scene about one subject goes
// in that subject's file in scenes/.
import random
import sql
import server/scenarios
import ./comparisons { enter_world }
import ./model { World }
import ./model_writes { Write }
import ./scenes { new_team, restore_foreign_keys, with_prepared_server, with_server }

with scenarios
with Keys, KeyChecks = scenes.fake_keys()

// Tries to remove each thing in the world twice, in any order.
fn random_removals(edit rng: random.Rng, world: World) -> List<Write> {
  removals = world.duties.map(each => Write.remove_duty(each.name))
    + world.licenses.map(each => Write.remove_license(each.name))
    + world.policy.map(each => Write.remove_outgoing(each.name))
    + world.components.map(each => Write.remove_component(each.name))
  var twice = removals + removals
  rng.shuffle(edit twice)
  twice
}

test "what's saved and what's reported agree with the model after each write, by every route" {
  set_time_limit(5m)
  with_server(() => {
    team = new_team()
    var rng = random.new(each(1, 2, 3, 4, 5, 6))
    var world = model.random_world(edit rng), statuses = Set<Int>()
    enter_world(team, world)
    for _ in 0..100 {
      write = model_writes.random_write(edit rng, world)
      statuses.add(comparisons.write_both(team, edit world, write))
      comparisons.expect_saved(team.dev, world)
      comparisons.expect_reports(team.dev, world)
    }

    expect [200, 204, 404, 409].all(status => statuses.has(status))
  })
}

test "every removal agrees with the model, whether or not the database was restored from a dump" {
  set_time_limit(5m)
  inserts = each<List<Sql>>([], [restore_foreign_keys])
  with_prepared_server(inserts, () => {
    team = new_team()
    var rng = random.new(1)
    for _ in 0..15 {
      var world = model.sharing_world(edit rng)
      enter_world(team, world)
      _ = comparisons.write_both(team, edit world, :approve("app", "Open"))
      for removal in random_removals(edit rng, world) {
        _ = comparisons.write_both(team, edit world, removal)
      }

      comparisons.expect_saved(team.dev, world)
      _ = comparisons.write_both(team, edit world, :withdraw("app", "Open"))
    }
  })
}
