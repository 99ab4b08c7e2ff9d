// The sheet that explains how to play.
import widgets/dialog
import widgets/shortcuts
import ../commands

pub view Help(on.close) {
  <dialog.Dialog class="help" aria-label="How to play" on.close={on.close()}>
    <h2>"How to play"</h2>
    <p>"Your machine weighs 20 tonnes, and sinks wherever the ground bears less."</p>
    <p>"Drive with the arrow keys or WASD, or hold the pointer where you want to go."</p>
    <p>
      "A level blade gathers gravel from the heaps, and drops it into anything lower than the bank. "
      "Push each load to the end of your causeway, stop before it runs out, and back up for more. "
      "Every pass weakens the ground, so don't turn or spin your tracks out there. "
      "Fresh gravel mends a worn patch, and dug clay makes fill too, once it has dried."
    </p>
    <p>
      "Once you're inside a wreck's dashed ring, hook the chain and tow it back to the bank. "
      "The survey hatches ground that's too soft in red, and marks what's barely firm in amber."
    </p>
    <p>
      "A win earns a star, and another for each target that you meet: one for time, and one for the "
      "gravel that lies beyond the bank's dashed line. They're a quarter more than the foreman needs. "
      "Only a job's first win counts, and not if he has driven any of it. The logbook has each site's "
      "best time and least gravel, and the stars that those earn."
    </p>
    <p>
      "Take over from the foreman before 0:30, and the site starts afresh, with a job that can earn "
      "stars. From 0:30 on you go on with his job, as you do if you've handed him your own. To earn "
      "stars then, take over and start the site again, or choose it in the logbook."
    </p>
    <shortcuts.Sheet commands={commands.keys}/>
    <footer><button class="primary" on.click={on.close()}>"Back to the site"</button></footer>
  </dialog.Dialog>
}
