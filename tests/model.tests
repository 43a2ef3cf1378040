// A plain model of the process, written from its definition. It uses none of the package's code.
// It lists every cluster, and follows every way that a draw can go, so its chances are exact.

pub data ModelGroup { parent: Int?, discount: F64, concentration: F64 }

pub data Cluster { group: Int, category: Int, size: Int }

// One way that the draws so far could have gone. Categories are numbered in order of appearance.
pub data World { chance: F64, clusters: List<Cluster> = [], drawn: List<Int> = [] }

// Every way that one draw from each of these groups, in this order, can go.
pub fn worlds_after(groups: [ModelGroup], schedule: [Int]) -> List<World> {
  var worlds: List<World> = [World { chance: 1.0 }]
  for group in schedule {
    worlds = worlds.flat_map(world => ways_to_draw(groups, group, world))
  }

  worlds
}

fn ways_to_draw(groups: [ModelGroup], group: Int, world: World) -> List<World> {
  ModelGroup { parent, discount, concentration } = groups[group]
  own = world.clusters.filter(cluster => cluster.group == group)
  whole = concentration + F64(own.sum(cluster => cluster.size))

  var ways = List<World>()
  for at, cluster in world.clusters {
    if cluster.group != group { continue }
    var joined = copy world
    joined.chance *= (F64(cluster.size) - discount) / whole
    joined.clusters[at].size += 1
    joined.drawn.push(cluster.category)
    ways.push(joined)
  }

  var answers: List<World> = if parent is some(above) {
    ways_to_draw(groups, above, world)
  } else {
    [World { ..world, drawn: world.drawn + [own.size] }]
  }

  for edit opened in answers {
    if not own.is_empty() {
      opened.chance *= (concentration + discount * F64(own.size)) / whole
    }

    opened.clusters.push(Cluster { group, category: opened.drawn[world.drawn.size], size: 1 })
  }

  ways + answers
}
