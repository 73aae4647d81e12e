// A plan that's built one change at a time, and is safe at every point.
import ./loop_finder { LoopFinder }
import ./rollout {
  Graphs, Stage, can_occur, every_round_is_safe, is_safe, never_strands, stage_during,
  stages_during, times_changed,
}
import ./routes { all_arrive }
import ./search { has_no_shortcut, is_loop }
import ./senders { Senders, would_strand }

pub type Schedule {
  pub readonly graphs: Graphs,
  pub readonly rounds: List<List<Size>>,
  pub readonly open_round: List<Size>,
  pub readonly stages: List<Stage>,
  senders: Senders,
  loops: LoopFinder,
}
  claim @stages == stages_during(@graphs, @rounds, @open_round)
  claim every_round_is_safe(@graphs, @rounds) and is_safe(@graphs, @stages)
  claim @senders.suits(@graphs, @stages) and @loops.suits(@graphs, @stages)
  // A node that has left the waiting stage is listed once, and no other is listed.
  claim every node in 0..@stages.size {
    times_changed(@rounds, node) + @open_round.count(member => member == node)
      == if @stages[node] == :waiting { 0 } else { 1 }
  }
  claim every node in 0..@stages.size {
    @stages[node] == :waiting or @graphs.old_hops[node] != @graphs.new_hops[node]
  }
  claim every node in @open_round { node < @stages.size }
  claim every round in @rounds {
    every node in round { node < @stages.size }
  }

// Why a change doesn't fit in a round. If it could both strand and loop, this is `strands`.
pub type Obstacle = strands | loops(List<Size>)

pub fn Schedule.new(take graphs: Graphs) -> Schedule {
  claim result.graphs == old graphs and result.rounds == [] and result.open_round == []

  stages = List.filled(graphs.node_count(), Stage.waiting)
  prove every hops: List<Size> {
    if can_occur(graphs, stages, hops) { hops == graphs.old_hops }
  }

  Schedule {
    loops: LoopFinder(graphs),
    senders: Senders(graphs),
    graphs,
    rounds: [],
    open_round: [],
    stages,
  }
}

// Adds a node's change to the open round, or else returns what's in its way. `upcoming` has the
// entries that will be tried next in this round, and only affects speed.
pub fn Schedule.try_add(edit self, node: Size, upcoming: [Size]) -> Obstacle? {
  proved require node < @stages.size and @stages[node] == :waiting and @graphs.differ_at(node)
  spec joined = (old @stages).with_item_at(node, :changing)

  claim (result is none) == is_safe(@graphs, joined)
  claim if result is not none {
    @open_round == old @open_round and @stages == old @stages
  } else {
    @open_round == old @open_round + [node] and @stages == joined
  }

  claim if result is some(:strands) { would_strand(@graphs, @stages, node) }
  claim if result is some(:loops(cycle)) {
    never_strands(@graphs, joined)
      and is_loop(@graphs, joined, cycle)
      and cycle.last() == node
      and has_no_shortcut(@graphs, joined, cycle)
  }

  claim @graphs == old @graphs and @rounds == old @rounds

  if @senders.could_strand(@graphs, @stages, node) {
    proof senders.stranding_is_unsafe(@graphs, @stages, node)
    return :strands
  }

  proof senders.joins_without_stranding(@graphs, @stages, node)
  if @loops.find(@graphs, @stages, node) is some(cycle) { return :loops(cycle) }

  @stages[node] = :changing
  @open_round.push(node)
  @loops.look_ahead(@graphs, @stages, upcoming)
  none
}

// Lands all of the open round's changes, and opens another.
pub fn Schedule.end_round(edit self) {
  claim @rounds == old @rounds + [old @open_round] and @open_round == []
  claim @graphs == old @graphs
  claim every node in 0..@stages.size {
    (@stages[node] == :waiting) == (old @stages[node] == :waiting)
  }

  spec during = @stages
  for at, node in @open_round {
    invariant every n in 0..during.size {
      @stages[n] == if @open_round[..at].has(n) { :changed } else { during[n] }
    }

    invariant @senders.suits(@graphs, @stages)

    prove not @open_round[..at].has(node)
    @senders.land(@graphs, @stages, node)
    @stages[node] = :changed
  }

  prove every hops: List<Size> {
    if can_occur(@graphs, @stages, hops) { can_occur(@graphs, during, hops) }
  }

  @loops.end_round()
  @rounds.push(replace(edit @open_round, []))
  prove every r in 0..@rounds.size { @rounds[..r] == (old @rounds)[..r] }
}
