// The folder that a run's pictures are saved in.
import io

pub data Picture { name: Text, svg: Text }

pub fn save(folder: Path, pictures: [Picture]) {
  io.make_folders(folder)
  for picture in pictures { io.save("{folder}/{picture.name}", picture.svg) }
}
