// Welds to try the page with. Under the sample standard, each ends in a different way.
import ./joint { Joint, Pipe }
import ./ring { Arc, Mm }
import ./standard { Kind }

pub table Example | title: Str {
  one_depth       | "One depth decides it"
  sound           | "Flawed, but sound enough"
  crowded         | "A crowded stretch"
  worn_out        | "Repaired too often"
}

pub fn Example.joint(self) -> Joint {
  match self {
    :one_depth => build(
      "Example 1",
      Pipe { diameter: 323.9, wall: 9.5 },
      [(640, 90)],
      [
        (:fusion, 1004, 12), (:slag, 4, 18), (:porosity, 330, 14), (:undercut, 470, 32),
        (:slag, 800, 12),
      ],
    )
    :sound => build(
      "Example 2",
      Pipe { diameter: 219.1, wall: 8.2 },
      [],
      [(:porosity, 90, 16), (:porosity, 98, 18), (:slag, 300, 20), (:fusion, 520, 8)],
    )
    :crowded => build(
      "Example 3",
      Pipe { diameter: 508.0, wall: 12.7 },
      [],
      [(:slag, 1500, 22), (:porosity, 1560, 18), (:slag, 110, 20), (:penetration, 760, 10)],
    )
    :worn_out => build(
      "Example 4",
      Pipe { diameter: 168.3, wall: 7.1 },
      [(60, 55), (300, 60)],
      [(:crack, 355, 9), (:undercut, 180, 24)],
    )
  }
}

// Answering an example's depth, or moving its zero mark, doesn't make it the inspector's own work.
pub fn is_example(joint: Joint) -> Bool {
  home = joint.with_zero_moved(joint.ring().distance(joint.zero, 0))
  Example.all.any(example => outline(example.joint()) == outline(home))
}

fn outline(joint: Joint) -> (Text, Pipe, List<Arc>, List<(Kind, Arc)>) {
  (joint.name, joint.pipe, joint.earlier_repairs, joint.flaws.map(flaw => (flaw.kind, flaw.arc)))
}

fn build(name: Str, pipe: Pipe, earlier: [(Mm, Mm)], flaws: [(Kind, Mm, Mm)]) -> Joint {
  var joint = Joint()
  joint.name = name
  {
    joint = joint.with_pipe(pipe)
    for (start, length) in earlier { joint.add_earlier_repair(Arc { start, length }) }
    for (kind, start, length) in flaws { joint.add_flaw(kind, Arc { start, length }) }
  } catch _ {
    panic("an example doesn't fit its pipe")
  }

  joint
}
