// What a pasted list would add and change, lesson by lesson.
import locale
import messages
import ../rules/lesson { Lesson }
import ../rules/matching { Name }
import ../rules/pasting { Change, Preview, Version, name_of }
import ../words

table Say             | text: Literal? {
  kept                | `Sizes that stay`
  keeps_size(title: Text, size: Text, listed: Text) | `“{title}” keeps its {size}, though the list says {listed}.`
  why_kept            | `You've downloaded these already. If a size is wrong, edit the lesson.`
  changed             | `Changed lessons`
  added               | `New lessons`
  needs(titles: Text) | `Needs {titles}`
  needs_nothing       | `Needs nothing`
  known               | `I know this already`
  size                | `Size`
  time                | `Time`
  link                | `Link`
  earlier             | `Needs`
  no_link             | `none`
  nothing             | `nothing`
}

Say is translated

// What she may not expect comes first, since the new lessons can run to many screens.
pub view PreviewLists(preview: Preview, edit known: Set<Name>) {
  if not preview.kept_sizes.is_empty() {
    <section class="kept">
      <h3>{say(:kept)}</h3>
      <p class="hint">{say(:why_kept)}</p>
      <ul class="rows">
        for kept in preview.kept_sizes key kept.lesson.id {
          (size, listed) = (words.size(kept.lesson.size), words.size(kept.listed))
          <li><p class="words">{say(:keeps_size(kept.lesson.title, size, listed))}</p></li>
        }
      </ul>
    </section>
  }
  if not preview.changed.is_empty() {
    <section class="changed">
      <h3>{say(:changed)}</h3>
      <ul class="rows">
        for change in preview.changed key change.after.lesson.id { <ChangedRow change={change}/> }
      </ul>
    </section>
  }
  if not preview.added.is_empty() {
    <section class="added">
      <h3>{say(:added)}</h3>
      <ul class="rows">
        for added in preview.added key added.lesson.id {
          <NewRow added={added} known={edit @known}/>
        }
      </ul>
    </section>
  }
}

view NewRow(added: Version, edit known: Set<Name>) {
  live name = name_of(added.lesson)

  <li>
    <div class="words">
      <strong>{added.lesson.title}</strong>
      <span class="facts">
        <b>{added.lesson.subject}</b>
        <span>{words.size(added.lesson.size)}</span>
        <span>{words.duration(added.lesson.minutes)}</span>
      </span>
      <p>
        {say(if added.needs.is_empty() { :needs_nothing } else { :needs(needs_of(added)) })}
      </p>
    </div>
    <label>
      <input
        type="checkbox"
        aria-label="{say(:known)}: {added.lesson.title}"
        checked={@known.has(@name)}
        on.change={if checked { @known.add(@name) } else { @known.swap_remove(@name) }}
      />
      {say(:known)}
    </label>
  </li>
}

view ChangedRow(change: Change) {
  (before, after) = (change.before.lesson, change.after.lesson)

  <li>
    <div class="words">
      <strong>{after.title}</strong>
      <span class="facts"><b>{after.subject}</b></span>
      <Difference label={:size} before={words.size(before.size)} after={words.size(after.size)}/>
      <Difference
        label={:time}
        before={words.duration(before.minutes)}
        after={words.duration(after.minutes)}
      />
      <Difference label={:earlier} before={needs_of(change.before)} after={needs_of(change.after)}/>
      <Difference label={:link} before={link_of(before)} after={link_of(after)}/>
    </div>
  </li>
}

view Difference(label: Say, before: Str, after: Str) {
  if before != after { <p>"{say(label)}: {before} → "<b>{after}</b></p> }
}

fn link_of(lesson: Lesson) -> Text {
  if lesson.link.is_empty() { say(:no_link) } else { lesson.link }
}

// Each subject may have its own "Review", so a lesson from another subject says which.
fn needs_of(version: Version) -> Text {
  if version.needs.is_empty() { return say(:nothing) }
  locale.list(version.needs.map(need => {
    title = words.titles([need])
    if need.subject == version.lesson.subject { title } else { "{title} ({need.subject})" }
  }))
}
