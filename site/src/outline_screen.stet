// Where the lead adds and removes species and traits.
import calls
import widgets/dialog
import ../../src/outline
import ../../src/overview
import ./layout { Field, Shell }

view OutlineScreen() at "/outline" in Shell {
  live team = await Server.overview.get()
  live matrix = @team.study.matrix
  live is_draft = not @team.study.is_open
  live decision = calls.deciding_on(@team.revision)

  <title>"Species and traits"</title>
  <header>
    <hgroup>
      <h1>"Species and traits"</h1>
      <p>
        "The lead can add these at any time. Their marks start out unknown, so no score changes."
      </p>
    </hgroup>
    <a class="button" href="/">"Back to the table"</a>
  </header>
  if not @team.is_lead or @matrix.species.is_empty() { return }

  <div class="columns outline">
    <section>
      <h2>"Species"</h2>
      <SpeciesForm species={@matrix.species} is_draft={@is_draft}/>
      <NameList
        names={@matrix.species}
        may_remove={@is_draft}
        on.remove={await Server.outline.remove_species(value, @decision.seen)}
      />
    </section>
    <section>
      <h2>"Traits"</h2>
      <TraitForm/>
      <NameList
        names={@matrix.traits}
        may_remove={@is_draft}
        on.remove={await Server.outline.remove_trait(value, @decision.seen)}
      />
    </section>
  </div>
}

view SpeciesForm(species: [Text], is_draft: Bool) {
  <form
    class="card"
    on.submit={
      await Server.outline.add_species(form)
      form.reset()
    }
  >
    <Field label="New species" name="name" required autocomplete="off"/>
    <label>
      "Closest relative"
      <select name="sister">
        for name in species { <option value={name}>{name}</option> }
      </select>
    </label>
    <p class="muted">
      "The two are paired in every tree. Edit a tree afterward to move it."
      if not is_draft {
        " Open proposals to add, rewrite or rename a tree will be superseded."
      }
    </p>
    <button>"Add the species"</button>
  </form>
}

view TraitForm() {
  <form
    class="card"
    on.submit={
      await Server.outline.add_trait(form)
      form.reset()
    }
  >
    <Field label="New trait" name="name" required autocomplete="off"/>
    <button>"Add the trait"</button>
  </form>
}

view NameList(names: [Text], may_remove: Bool, on.remove: Text) {
  <ul class="list">
    for name in names {
      <li>
        <div>{name}</div>
        if may_remove {
          <button
            class="ghost small"
            aria-label="Remove {name}"
            on.click={
              if await dialog.confirm(
                "Remove “{name}” and its marks?",
                accept: "Remove it",
                is_destructive: true,
              ) {
                await on.remove(name)
              }
            }
          >
            "Remove"
          </button>
        }
      </li>
    }
  </ul>
}
