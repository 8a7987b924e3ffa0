// The first screen, which has the table of traits.
import ../../src/overview
import ./layout { Shell }

view TableScreen() at "/" in Shell {
  live team = await Server.overview.get()
  live matrix = @team.study.matrix

  <title>"Trait table"</title>
  <header>
    <hgroup>
      <h1>"Trait table"</h1>
      <p>"{@matrix.species.size} species, {@matrix.traits.size.with_noun("trait", "traits")}"</p>
    </hgroup>
  </header>
}
