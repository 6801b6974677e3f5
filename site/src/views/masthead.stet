// The page's title, and what can be reached from anywhere.
import icons { Icon }
import ../desk
import ../rules/book { Book }
import ./collection { Collection }
import ./help { Help }

pub view Masthead() {
  var shows_help = false
  var shows_pots = false

  <header>
    <h1>"Three Buckets of Glaze"</h1>
    <button class="ghost" on.click={@shows_help = true}>
      <Icon name={icons.book_open}/><span>"How to play"</span>
    </button>
    <button class="ghost" on.click={@shows_pots = true}>
      <Icon name={icons.amphora}/><span>"Your pots"</span>
    </button>
    <a class="button ghost" href={desk.address_of(:set(desk.sets.first_unfinished()))}>
      <Icon name={icons.layers}/><span>"Try a set"</span>
    </a>
    <a class="button ghost" href={desk.address_of(desk.next_bowl())}>
      <Icon name={icons.arrow_right}/><span>"Another bowl"</span>
    </a>
  </header>
  if @shows_help { <Help on.close={@shows_help = false}/> }
  if @shows_pots { <Collection on.close={@shows_pots = false}/> }
}
