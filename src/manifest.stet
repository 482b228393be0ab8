// Loads a folder of sprites: the list in its sprites.json, and the masks that the list names.
import io
import json { Json }
import ./masks { Mask }
import ./plans { Sprite }
import ./reports
import ./silhouettes { Silhouette }

data Manifest { sprites: List<Animation> }

// The frames that share one outline.
data Animation { name: Name, frames: Frames, appearances: Size }

type Name = Text where not it.is_blank(), "can't be blank"
type Frames = List<Text> where it.size >= 1, "needs at least one mask"

Manifest is Json

pub data BadInput { file: Text, problem: Text }

pub fn load_sprites(folder: Path) -> List<Sprite> {
  path: Path = "{folder}/sprites.json"
  manifest = json.decode_strict<Manifest>(io.read(path)) catch json.Error(e) {
    fail bad_manifest("{e}")
  }

  var sprites = List<Sprite>(), names = Set<Text>()
  for animation in manifest.sprites {
    Animation { name, frames, appearances } = animation
    if names.has(name) {
      fail bad_manifest("two sprites are named {json.quote(name)}")
    }

    names.add(name)
    sprites.push(Sprite { name, appearances, silhouette: load_silhouette(folder, frames) })
  }

  if not reports.can_count(sprites) {
    fail bad_manifest("too many appearances to count their pixels")
  }

  sprites
}

fn bad_manifest(problem: Str) -> BadInput { BadInput { file: "sprites.json", problem } }

// Merges each mask as it's read, so a long animation takes no more memory than a short one.
fn load_silhouette(folder: Path, frames: Frames) -> Silhouette {
  first = load_mask(folder, frames[0])
  var silhouette = Silhouette.blank(first.width, first.rows.size)
  add_frame(edit silhouette, first, frames[0])
  for file in frames[1..] { add_frame(edit silhouette, load_mask(folder, file), file) }
  silhouette
}

fn add_frame(edit silhouette: Silhouette, frame: Mask, file: Str) {
  silhouette.add_frame(frame) catch silhouettes.WrongSize(_) {
    expected = "{silhouette.width}x{silhouette.rows.size}"
    fail BadInput {
      file,
      problem: "it's {frame.width}x{frame.rows.size}, but its sprite's first frame is {expected}",
    }
  }
}

fn load_mask(folder: Path, file: Str) -> Mask {
  path = folder.inside(file)
    else fail BadInput { file, problem: "a mask has to be inside the folder" }
  masks.parse(io.read(path)) catch masks.MaskError(e) { fail BadInput { file, problem: "{e}" } }
}
