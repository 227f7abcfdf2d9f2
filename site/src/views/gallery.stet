// The designs to choose from, a round of motifs at a time.
import icons { Icon }
import ../designs/design { Design, Number, last_number, motif_count, motif_of, numbered }
import ../rules/score { as_percent, ribbon_for }
import ./design_picture { DesignPicture }
import ./saved { saved_work }
import ./tools { Tool }

// It opens at the round that has the panel `around`.
pub view Gallery(around: Number) {
  var first = around - (around - 1) % motif_count
  live last = min(@first + motif_count - 1, last_number)

  <nav class="gallery" aria-label="Panels">
    <header>
      <h2>"Panels {@first} to {@last}"</h2>
      <Tool label="Earlier panels" disabled={@first == 1} on.click={@first -= motif_count}>
        <Icon name={icons.chevron_left}/>
      </Tool>
      <Tool label="Later panels" disabled={@last == last_number} on.click={@first += motif_count}>
        <Icon name={icons.chevron_right}/>
      </Tool>
    </header>
    <div class="entries">
      for number in @first..=@last { <Entry key={number} number={number}/> }
      <a
        class="entry"
        href="?panel=free"
        aria-label="Free panel"
        data-tip="Draw a design of your own"
      >
        <span class="thumbnail blank"><Icon name={icons.pencil}/></span>
        "Free"
      </a>
    </div>
  </nav>
}

view Entry(number: Number) {
  var design: Design? = none
  live saved = saved_work(:numbered(number))
  live best = @saved.best
  live name = "No. {number}, {motif_of(number).label}"

  // The designs are made one after another, so that the page doesn't stall for them all.
  task make {
    await sleep(20ms * ((number - 1) % motif_count + 1))
    @design = numbered(number)
  }

  <a class="entry" href="?panel={number}" data-tip={@name}>
    <span class="thumbnail">
      if @design is some(made) {
        <DesignPicture design={made} class="design" aria-hidden="true"/>
      }
    </span>
    <span class="sr-only">"{@name} "</span>
    if @best > 0 {
      <span class="best award-{ribbon_for(@best)?.name else "none"}">{as_percent(@best)}</span>
    } else {
      <span aria-hidden="true">{number}</span>
    }
  </a>
}
