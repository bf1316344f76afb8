// Safely replaces the pictures in the leader's folder.
import io
import ./file_names { is_picture_name }
import ./imprint { is_our_picture }

pub data Picture { name: Text, svg: Text }

// Something has a picture's name that no run gave it.
pub data NameTaken { name: Text }

// Replaces the riddle that's in the folder, and leaves other files alone. The old pictures all go
// first, so that even a run that's cut short can't leave a card beside another riddle's answer.
// If something else has a picture's name, it fails with NameTaken before it changes anything.
pub fn save(folder: Path, pictures: [Picture]) {
  // Nobody else's file is lost. One is only removed once it has been read and found to be our
  // picture of that name, and `save_new` can't overwrite anything.
  claim before io.remove(removed, _) {
    any io.read(file, _) returned contents {
      file == removed and any is_our_picture(name, judged) returned is_ours {
        is_ours and judged == contents and removed == file_in(folder, name)
      }
    }
  }

  // Nothing is removed once a new picture has been written, and nothing is written after a removal
  // has failed. Both are durable, so a power cut can't put them in another order.
  claim before io.remove(_, durable) { durable and io.save_new never called }
  claim before io.save_new(_, _, _) { io.remove never failed }

  // By the first write, there has been a removal for each picture that was in the folder.
  claim before io.save_new(_, _, _) {
    any io.list(_) returned entries {
      io.remove.calls.size == entries.count(entry => is_picture_name(entry.name))
    }
  }

  claim before io.list(_) { io.lock returned _ }
  claim if succeeds {
    io.save_new.calls.size == pictures.size and io.save_new never failed
  }

  claim if fails NameTaken { .. } { io.remove never called and io.save_new never called }
  claim never uses files except [files.read, io.make_folders, io.lock, io.remove, io.save_new]

  io.make_folders(folder)
  _lock = io.lock("{folder}/")
  present = io.list(folder)
  var earlier = List<Path>()
  for index, entry in present {
    invariant earlier.size == present[..index].count(each => is_picture_name(each.name))

    if not is_picture_name(entry.name) { continue }
    file = file_in(folder, entry.name)
    if entry.stat.kind != :file or not is_our_picture(entry.name, io.read(file)) {
      fail NameTaken { name: entry.name }
    }

    earlier.push(file)
  }

  for index, file in earlier {
    invariant io.remove.calls.size == index

    io.remove(file)
  }

  for picture in pictures { io.save_new(file_in(folder, picture.name), picture.svg) }
}

fn file_in(folder: Path, name: Str) -> Path { "{folder}/{name}" }
