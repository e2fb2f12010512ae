import ./assessment { Assessment }
import ./standard { Standard }

expect Example.all.map(example => Assessment(example.joint(), Standard {}).verdict)
  == [:needs_depth, :accept, :repair(:stretch), :cut_out]
