// What a form or a sheet is open on, such as a duty of the open watch.
import ../desk

// It closes when its subject or its watch goes. It then stays closed, though a restarted drill or
// another tab may bring those back.
pub helper opening<T: Copy + Owned>(is_there: fn(T) -> Bool) {
  var asked: (Text, T)? = none

  pub live subject: T? = if @asked is some((watch_id, wanted))
      and watch_id == desk.open_id
      and is_there(wanted) {
    wanted
  } else {
    none
  }

  task forget {
    run while @asked is not none and @subject is none

    @asked = none
  }

  pub fn open(wanted: T) { @asked = (desk.open_id, wanted) }
  pub fn close() { @asked = none }
}
