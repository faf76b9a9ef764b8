// What was skipped or capped when the workbench's page was loaded.
import ../words/loading { Note }

pub view LoadNote(note: Note) {
  <div class="load-note" role="status">
    for remark in note.remarks { <p>{remark}</p> }
    if note.warning is some(warning) { <p class="caution">{warning}</p> }
  </div>
}
