// Wakes a waiter as soon as something appears in a folder, through inotify.
//
// This only saves time, and a waiter has to look regularly in any case. A user has few inotify
// instances (128 by default), and a network disk reports nothing that another machine did. So a
// watch that fails is given up, and the bell becomes a plain sleep.
import file_watch { TreeWatch }
import tasks

pub unique type Bell { watch: TreeWatch? }

pub fn Bell.on(folder: Path) -> Bell {
  watch = file_watch.watch_tree(folder, []) catch _ { return Bell { watch: none } }
  Bell { watch }
}

// Returns after `limit`, or sooner if the folder has changed since the last call.
pub fn Bell.wait(edit self, limit: Duration) {
  if edit @watch is some(watch) {
    _ = tasks.limit_waits(limit, () => watch.next()) catch _ { @watch = none }
  } else {
    _ = tasks.sleep(limit)
  }
}
