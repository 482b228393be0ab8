// Loads a folder of sprites: the list in its sprites.json, and the masks that the list names.
import io
import json { Json }
import system
import ./margins { Padding }
import ./masks { Mask }
import ./plans { Sprite }
import ./reports
import ./silhouettes { Silhouette }

data Manifest { sprites: List<Animation> }

// The frames that share one outline.
pub data Animation { name: Name, frames: Frames, appearances: Size }

type Name = Text where not it.is_blank(), "can't be blank"
type Frames = List<Text> where it.size >= 1, "needs at least one mask"

Manifest is Json

pub data BadInput { file: Text, problem: Text }

// The sprite has the animation's name and appearances, and covers each of its frames, both as it
// was read and with its margin.
spec fn is_loaded(
  folder: Path,
  animation: Animation,
  padding: Padding,
  allows_dents: Bool,
  sprite: Sprite,
) -> Bool {
  sprite.name == animation.name
    and sprite.appearances == animation.appearances
    and sprite.allows_dents() == allows_dents
    and every file in animation.frames { covers_file(sprite, folder, file, padding) }
}

spec fn covers_file(sprite: Sprite, folder: Path, file: Str, padding: Padding) -> Bool {
  any load_mask(from, name) returned frame {
    from == folder
      and name == file
      and sprite.covers(frame)
      and sprite.covers(margins.padded(frame, padding))
  }
}

pub fn load_sprites(folder: Path, padding: Padding, allows_dents: Bool) -> List<Sprite> {
  claim if succeeds {
    any load_manifest(from) returned manifest {
      from == folder and result.size == manifest.sprites.size and every i, sprite in result {
        is_loaded(folder, manifest.sprites[i], padding, allows_dents, sprite)
      }
    }
  }

  // No name has two outlines.
  claim if succeeds {
    every later, sprite in result {
      every earlier in 0..later { result[earlier].name != sprite.name }
    }
  }

  manifest = load_manifest(folder)
  var sprites = List<Sprite>(), names = Set<Text>()
  for at, animation in manifest.sprites {
    invariant sprites.size == at
    invariant every i, sprite in sprites {
      is_loaded(folder, manifest.sprites[i], padding, allows_dents, sprite)
    }

    name = animation.name
    if names.has(name) {
      fail bad_manifest("two sprites are named {json.quote(name)}")
    }

    names.add(name)
    sprites.push(load_sprite(folder, animation, padding, allows_dents))
  }

  if not reports.can_count(sprites) {
    fail bad_manifest("too many appearances to count their pixels")
  }

  sprites
}

fn load_manifest(folder: Path) -> Manifest {
  claim if succeeds {
    any io.read(path, _) returned bytes {
      path == manifest_path(folder) and json.decode_strict<Manifest>(bytes) == result
    }
  }

  json.decode_strict<Manifest>(io.read(manifest_path(folder))) catch json.Error(e) {
    fail bad_manifest("{e}")
  }
}

fn manifest_path(folder: Path) -> Path { "{folder}/sprites.json" }

fn bad_manifest(problem: Str) -> BadInput { BadInput { file: "sprites.json", problem } }

// Merges each mask as it's read, so a long animation takes no more memory than a short one.
fn load_sprite(folder: Path, animation: Animation, padding: Padding, allows_dents: Bool) -> Sprite {
  claim if succeeds { is_loaded(folder, animation, padding, allows_dents, result) }

  Animation { name, frames, appearances } = animation
  first = margins.padded(load_mask(folder, frames[0]), padding)
  var silhouette = Silhouette.blank(first.width, first.rows.size)
  add_frame(edit silhouette, first, frames[0])
  var mask = if allows_dents { some(first) } else { none }
  for file in frames[1..] {
    frame = margins.padded(load_mask(folder, file), padding)
    add_frame(edit silhouette, frame, file)
    if mask is some(earlier) { mask = earlier.merged_with(frame) }
  }

  Sprite { name, appearances, silhouette, mask }
}

fn add_frame(edit silhouette: Silhouette, frame: Mask, file: Str) {
  silhouette.add_frame(frame) catch silhouettes.WrongSize(_) {
    expected = "{silhouette.width}x{silhouette.rows.size}"
    fail BadInput {
      file,
      problem: "it's {frame.width}x{frame.rows.size}, but its sprite's first frame is {expected}",
    }
  }
}

fn load_mask(folder: Path, file: Str) -> Mask {
  claim if succeeds {
    any io.read(from, _) returned bytes {
      masks.parse(bytes) == result
        and any Path.resolve_inside(within, name) returned path {
          within == folder and system.encode_file_name(name) == file.bytes and path == from
        }
    }
  }

  path = folder.resolve_inside(system.decode_file_name(file)) catch e { fail bad_path(file, e) }
  masks.parse(io.read(path)) catch masks.MaskError(e) { fail BadInput { file, problem: "{e}" } }
}

fn bad_path(file: Str, reason: system.OutsideError) -> BadInput {
  problem = match reason {
    :invalid => "a mask needs a valid file name"
    :has_dot_dot => "a mask's path can't have a .. part"
    :absolute_outside => "a mask has to be inside the folder"
    :unknown(_) => "can't tell whether it's inside the folder"
  }

  BadInput { file, problem }
}
