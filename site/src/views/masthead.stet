// The page's title, and what can be reached from anywhere.
import icons { Icon }
import ../desk

pub view Masthead() {
  <header>
    <h1>"Three Buckets of Glaze"</h1>
    <a class="button ghost" href={desk.address_of(desk.book.next_bowl(desk.number))}>
      <Icon name={icons.arrow_right}/><span>"Another bowl"</span>
    </a>
  </header>
}
