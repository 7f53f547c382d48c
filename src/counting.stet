// How many perfect mazes fit a sketch.
import big { Nat }
import ./laplacian
import ./rooms { Rooms }
import ./sketch { Sketch }

// If no maze fits, this fails with the Obstacle that says why.
pub fn count(sketch: Sketch) -> Nat { laplacian.eliminate(Rooms.of_sketch(sketch)).tree_count() }
