import random
import ./clearing
import ./creatures { Creature }
import ./forest
import ./walk { Walk }

task parade {
  var rng = random.new(forest.fresh_seed())
  loop {
    for creature in Creature.all {
      await sleep(1s)
      await forest.play(Walk(creature, edit rng), 100)
    }
  }
}

view Page() {
  <main>
    <h1>"Only When They Move"</h1>
    <clearing.Moss/>
  </main>
}
