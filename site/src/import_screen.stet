// Where the recruiter chooses a spreadsheet, looks at its preview, and imports it.
import calls
import icons { Icon }
import page { Files }
import uploads
import ../../share/import_limits { max_bytes, max_megabytes }
import ../../src/account
import ../../src/imports { Imported, Preview }
import ../../src/sheet { Problem }
import ./import_guide { ImportGuide }
import ./import_preview { PreviewLists, ProblemList }
import ./layout { Shell }
import ./parts { ScreenHeader }

type Stage =
  | choosing
  | faulty(file_name: Text, first: List<Problem>, more: Int)
  | previewing(file: File, file_name: Text, preview: Preview, seal: Text)
  | imported(Imported)

view ImportScreen() at "/candidates/import" in Shell {
  live is_recruiter = await Server.account.is_recruiter()

  if @is_recruiter {
    <Importer/>
  } else {
    <div class="empty refusal"><h1>"Only the recruiter can do that."</h1></div>
  }
}

view Importer() {
  var stage = Stage.choosing
  var has_book_changed = false

  fn start_over() {
    @stage = :choosing
    @has_book_changed = false
  }

  action choose(chosen: File) {
    restart if running

    for entry in copy uploads.queue { uploads.cancel(entry.id) }
    start_over()
    @stage = await uploads.send(chosen, () => await stage_for(await snapshot(chosen))) else return
  }

  action confirm(file: File, seal: Text) {
    skip if running

    imported = await Server.imports.save(file, seal) catch e {
      if e.code != "preview_changed" { fail e }
      @stage = await stage_for(file)
      @has_book_changed = true
      return
    }

    @has_book_changed = false
    @stage = :imported(imported)
  }

  <ScreenHeader
    title="Import past finalists"
    about="Choosing a file saves nothing. You see what it would do first."
  />
  if @has_book_changed {
    <p class="alert warning" role="alert">
      "The book has changed since that preview, so nothing was saved. This is the new preview."
    </p>
  }
  match @stage {
    :choosing => <Chooser on.file={choose(value)}/>
    :faulty(file_name, first, more) => {
      <ProblemList file_name={file_name} first={first} more={more}/>
      <Chooser on.file={choose(value)}/>
    }
    :previewing(file, file_name, preview, seal) => {
      <div class="row">
        <h2 class="file-name">"What {file_name} would do"</h2>
        <div class="row end">
          <button disabled={confirm.running} on.click={start_over()}>"Cancel"</button>
          <button class="primary" aria-busy={confirm.running} on.click={confirm(file, seal)}>
            "Confirm import"
          </button>
        </div>
      </div>
      <PreviewLists preview={preview} key={seal}/>
    }
    :imported(imported) => {
      <p class="alert success" role="status">
        <span>"{summary(imported)} " <a href="/candidates">"See the candidates"</a></span>
      </p>
      <Chooser on.file={choose(value)}/>
    }
  }
}

// The file is sent again to import it, and by then the spreadsheet may have saved over it.
fn snapshot(chosen: File) -> File {
  if Files.size(chosen) > max_bytes {
    fail calls.invalid("A file can have at most {max_megabytes} MB.")
  }

  bytes = await Files.read_bytes(chosen) else fail calls.invalid("That file can't be read.")
  Files.from_bytes(Files.name(chosen), "text/csv", bytes)
}

fn stage_for(file: File) -> Stage {
  match await Server.imports.preview(file) {
    :faulty(first, more) => :faulty(Files.name(file), first, more)
    :ready(preview, seal) => :previewing(file, Files.name(file), preview, seal)
  }
}

fn summary(imported: Imported) -> Text {
  people = imported.people.with_noun("person", "people")
  results = imported.results.with_noun("result", "results")
  "Added {people} and {results}, and changed {imported.answers.with_noun("answer", "answers")}."
}

view Chooser(on.file: File) {
  fn take_first(files: List<File>) {
    if files.first() is some(file) { on.file(file) }
  }

  <uploads.DropZone class="empty" on.files={take_first(value)}>
    <p>"Save your sheet as CSV, and drop it here."</p>
    <uploads.FileButton
      class="primary"
      accept=".csv,text/csv"
      multiple={false}
      on.files={take_first(value)}
    >
      <Icon name={icons.upload}/>"Choose a file"
    </uploads.FileButton>
  </uploads.DropZone>
  <uploads.UploadList/>
  <ImportGuide/>
}
