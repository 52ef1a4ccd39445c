// A shot's clip name, to go under its title.
import ../rules/shot { Shot }

pub view ClipName(shot: Shot) {
  if not shot.clip.is_empty() { <span class="clip-name">{shot.clip}</span> }
}
