// The dialog that starts a watch on a real storm, or takes one over from a file.
import locale
import text_search
import tzdata
import uploads
import widgets/combobox
import widgets/dialog
import ../desk
import ../flood
import ../local_time
import ../saved_text
import ../watch { Watch }
import ../words
import ./complaint { Complaint }

// Only a place says what a station's clocks do. A browser takes other names too, but to it AST is
// Alaska, EST has no summer time, and Etc/GMT-5 is five hours ahead.
const zone_names: List<Text> =
  tzdata.names().filter(name => name == "UTC" or (name.has('/') and not name.starts_with("Etc/")))

pub view WatchForm(on.close) {
  var storm = ""
  var zone: Text = locale.zone_name() else "UTC"
  var complaint = ""
  live typed_zone = @zone.trim().replace(" ", "_")
  live matches = zone_names.filter(name => text_search.contains(name, @typed_zone))
  live picked: Text? = zone_names.first_where(name => name.equals_no_case_ascii(@typed_zone))

  fn submit() {
    if @storm.is_blank() {
      @complaint = "Give the storm a name."
    } else if @picked is some(name) and local_time.is_known(name) {
      desk.add_watch(
        Watch(@storm.trim(), name, desk.watch.duties.values(), levels: desk.watch.levels)
      )
      on.close()
    } else {
      @complaint =
        "Type the name of a large city near the station, and pick its zone from the list."
    }
  }

  // A file always becomes a watch of its own, so loading an old one can't erase newer work.
  action load(file: File) {
    skip if running

    text = await Files.read_text(file) else ""
    if saved_text.read_watch(text) is some(watch) and watch.has_spare_id() {
      desk.add_watch(watch)
      await on.close()
    } else {
      @complaint = "That file isn't a watch that was downloaded from this page."
    }
  }

  <dialog.Dialog aria-label="Start a watch" on.close={on.close()}>
    <h2>"Start a watch"</h2>
    <p class="muted">
      "It runs on the real clock, with a fresh copy of the duties from {desk.watch.storm}."
    </p>
    <CopiedLevels/>
    <form on.submit={submit()} on.input={@complaint = ""}>
      <label>"Storm" <input value={edit @storm}/></label>
      <label>
        "The station's time zone"
        <combobox.Combobox
          aria-label="The station's time zone"
          text={@zone}
          options={@matches[..min(8, @matches.size)]}
          on.input={@zone = value}
          on.pick={@zone = value}
        >
          view row(name) { {name} }
        </combobox.Combobox>
      </label>
      <Complaint text={@complaint}/>
      <footer>
        <uploads.FileButton
          class="ghost"
          accept=".json"
          multiple={false}
          on.files={for file in value { load(file) }}
        >
          "Load from a file"
        </uploads.FileButton>
        <button type="button" class="ghost" on.click={on.close()}>"Cancel"</button>
        <button class="primary">"Start"</button>
      </footer>
    </form>
  </dialog.Dialog>
}

view CopiedLevels() {
  if desk.watch.levels.is_empty() { return }
  <div class="copied-levels">
    <p>"It gets these flood levels too. The drill's are made up, so check them under Duties."</p>
    <ul>
      for (id, level) in flood.lowest_first(desk.watch.levels) key id {
        <li>{words.name_and_height(level)}</li>
      }
    </ul>
  </div>
}
