// Who is looking at the maze, and what each of them holds still. A game's field has its watchers,
// and so does each frame of its film.
import ./field { Pose }
import ./grid { Edge }
import ./plan { Plan }
import ./sight { Gaze }
import ./watch { Watch }

pub data Watchers { plan: read Plan, player: Pose, is_mirror_up: Bool, scarecrows: [Pose] }

// She sees with her eyes, and in her mirror while it's up.
pub type Who = her | scarecrows | everyone

pub fn Watchers.gazes_of(self, who: Who) -> List<Gaze> {
  match who {
    :her => @her_gazes()
    :scarecrows => @scarecrow_gazes()
    :everyone => @her_gazes() + @scarecrow_gazes()
  }
}

fn Watchers.her_gazes(self) -> List<Gaze> {
  if @is_mirror_up { [@player.gaze(), @player.mirror_gaze()] } else { [@player.gaze()] }
}

fn Watchers.scarecrow_gazes(self) -> List<Gaze> { @scarecrows.map(pose => pose.gaze()) }

// An edge may be listed more than once.
pub fn Watchers.edges_seen_by(self, who: Who) -> List<Edge> {
  sight.edges_in(@plan, @gazes_of(who))
}

pub fn Watchers.cells_watched_by(self, who: Who) -> Watch { Watch(@plan, @gazes_of(who)) }
