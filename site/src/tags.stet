// Shows the tags that the word list gives a word.
import icons { Icon }
import ./lexicon { Tag }

pub view Tags(word: Str) {
  <span class="tags">
    for tag in lexicon.tags_of(word) {
      <span class="tag" data-tag={tag.name}>
        if icon_for(tag) is some(icon) { <Icon name={icon}/> }
        {tag.noun}
      </span>
    }
  </span>
}

table icon_for(tag: Tag) -> icons.Drawing? {
  :animal    => icons.paw_print
  :plant     => icons.leaf
  :food      => icons.utensils
  :body      => icons.hand
  :clothing  => icons.shirt
  :tool      => icons.hammer
  :household => icons.lamp
  :place     => icons.map_pin
  :weather   => icons.cloud
  :person    => icons.user
  :colour    => icons.palette
  :music     => icons.music
  :vehicle   => icons.car
  else       => none
}
