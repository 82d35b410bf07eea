// Which leads are clear, and the likely sources that they name.
import server/scenarios
import ./helpers {
  changes_after, connect, each_minute, export, grower, post_from, post_pair, post_series, report,
  retune, rows_of, Verdict, verdict, window_at, with_server, zones_in,
}
import ./set_ups { noisy_swing, set_up_pair, spell_0, spell_1, swing, use_ten_minute_windows }

with scenarios

// Twenty minutes' readings from a zone that's misted every five.
const misted: List<Int> = List.filled_by(20, step => [60, 80, 70, 62, 60][step % 5])

type Level = Int where 0 <= it <= 100
type Cycle = List<Level> where 1 <= it.size <= 6
type Delay = Int where 0 <= it <= 6

test "a damp spell is a clear lead, and names its source unless a neighbor keeps step" {
  with_server(() => {
    set_up_pair()
    post_pair(0, spell_0, spell_1)
    lead = Verdict {
      lag: 1,
      leader: "a",
      correlations: [1, 0.337367, -0.221884],
      clear: true,
      sources: ["a"],
    }

    expect verdict() == lead
    retune(`{"min_gain":1}`)
    expect verdict() == lead
    expect rows_of(export("b", "a", 0, 10))[1]
      == "b,a,a,2027-01-07T09:00:00.000Z,2027-01-07T09:10:00.000Z,-1,-60,1.000000,0.337367,true,-0.221884"

    connect("a", "c")
    _ = post_series("c", 0, spell_0)
    expect verdict() == Verdict { ..lead, sources: [] }
    expect verdict(pair: 1)
      == Verdict { lag: 0, leader: none, correlations: [1, 1, none], clear: false, sources: [] }
  })
}

test "the day's swing isn't a clear lead, unless min_gain is low enough" {
  with_server(() => {
    set_up_pair()
    post_pair(0, swing, noisy_swing)
    expect grower().get("/settings").json_at("min_gain") == "0.300000"
    faint = Verdict {
      lag: -1,
      leader: "b",
      correlations: [0.995806, 0.994032, 0.995511],
      clear: false,
      sources: [],
    }

    expect verdict() == faint

    seen = window_at(0).json_at("revision")
    retune(`{"min_gain":0.04943}`)
    expect verdict() == Verdict { ..faint, clear: true, sources: ["b"] }
    expect changes_after(seen).json_at("all") == "true"

    for settings in [`{"min_gain":0.049431}`, `{"min_gain":0.297252}`] {
      retune(settings)
      expect verdict() == faint
    }
  })
}

test "README.md's example names bay-1" {
  with_server(() => {
    use_ten_minute_windows()
    connect("bay-1", "bay-2")
    _ = post_series("bay-1", 0, [60, 85, 75, 62, 60])
    _ = post_series("bay-2", 1, [58, 80, 73, 61])
    expect verdict() == Verdict {
      lag: 1,
      leader: "bay-1",
      correlations: [0.996135, -0.165562, none],
      clear: true,
      sources: ["bay-1"],
    }
  })
}

test "a lead that can't be compared with lag 0 is only clear with min_gain 0" {
  with_server(() => {
    set_up_pair()
    _ = post_series("a", 0, [60, 85, 75, 62])
    _ = post_series("b", 1, [58, 80, 73, 61])
    unjudged = Verdict {
      lag: 1,
      leader: "a",
      correlations: [0.996135, none, none],
      clear: false,
      sources: [],
    }

    expect verdict() == unjudged
    retune(`{"min_gain":0}`)
    expect verdict() == Verdict { ..unjudged, clear: true, sources: ["a"] }
  })
}

test "misting on a timer names no source, unless the limit leaves out its echo" {
  with_server(() => {
    set_up_pair()
    retune(`{"window_steps":20,"max_lag_steps":4}`)
    post_pair(0, misted, [60] + misted[..18] + [64])
    echo = Verdict {
      lag: -4,
      leader: "b",
      correlations: [1, 0.04034, 0.998368],
      clear: false,
      sources: [],
    }

    expect verdict() == echo
    expect rows_of(export("b", "a", 0, 20))[1].ends_with(",4,240,1.000000,0.040340,false,0.998368")

    retune(`{"min_gain":0.001701}`)
    expect verdict() == echo
    for settings in [`{"min_gain":0.0017}`, `{"min_gain":0}`] {
      retune(settings)
      expect verdict() == Verdict { ..echo, clear: true, sources: ["b"] }
    }

    retune(`{"min_gain":0.3,"max_lag_steps":2}`)
    expect verdict() == Verdict {
      lag: 1,
      leader: "a",
      correlations: [0.998368, 0.04034, -0.542532],
      clear: true,
      sources: ["a"],
    }

    retune(`{"max_lag_steps":0}`)
    expect verdict() == Verdict {
      lag: 0,
      leader: none,
      correlations: [0.04034, 0.04034, none],
      clear: false,
      sources: [],
    }
  })
}

test "a limit that admits only the echo names the wrong source" {
  with_server(() => {
    set_up_pair()
    retune(`{"window_steps":20}`)
    post_pair(0, misted, misted[1..] + [60])  // Zone b is four minutes behind.
    expect verdict() == Verdict {
      lag: -1,
      leader: "b",
      correlations: [1, 0.050802, -0.527868],
      clear: true,
      sources: ["b"],
    }

    retune(`{"max_lag_steps":4}`)
    expect verdict()
      == Verdict { lag: -1, leader: "b", correlations: [1, 0.050802, 1], clear: false, sources: [] }
  })
}

test "a lead that a cycle makes unclear still counts, so a middle bay can be named" {
  with_server(() => {
    set_up_pair()
    connect("b", "c")
    retune(`{"window_steps":20,"max_lag_steps":4}`)
    post_pair(0, misted, [60] + misted[..18] + [64])
    expect post_series("c", 15, [62, 60, 60, 80, 70]).status() == 200
    expect verdict().lag == -4 and not verdict().clear
    expect verdict(pair: 1) == Verdict {
      lag: 1,
      leader: "b",
      correlations: [1, 0.076735, -0.42216],
      clear: true,
      sources: ["b"],
    }

    expect zones_in(report(0, 20)) == ["b 1 0", "a 0 0", "c 0 1"]

    retune(`{"max_lag_steps":2}`)
    for pair in 0..2 { expect verdict(pair).lag == 1 and verdict(pair).clear }
    expect verdict().sources == ["a"]
  })
}

test "probes that differ a little and post in turn name no source" {
  with_server(() => {
    set_up_pair()
    for step in 0..10 {
      for (zone, turn) in [("a", step % 3), ("b", (step + 1) % 3)] {
        sent = each_minute(step, [68 + 2 * turn])
        expect post_from(zone, "p{turn + 1}", sent).status() == 200
      }
    }

    expect verdict() == Verdict {
      lag: -1,
      leader: "b",
      correlations: [1, -0.466252, 1],
      clear: false,
      sources: [],
    }

    retune(`{"min_gain":0}`)
    expect verdict().sources == ["b"]
  })
}

test "no cycle that fits within the limit names a source" (cycle: Cycle, delay: Delay) {
  with_server(() => {
    connect("a", "b")
    retune(`{"window_steps":20,"max_lag_steps":6,"min_overlap_steps":4,"min_gain":0.000001}`)
    repeated = List.filled_by(20 + delay, step => Int(cycle[step % cycle.size]))
    post_pair(0, repeated[delay..], repeated[..20])
    expect verdict().sources == []
  })
}
