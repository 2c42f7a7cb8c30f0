// Finds every link target in a Markdown page.
import /src/spans { Link }
import ./blocks
import ./inlines
import ./tags

// Returns the targets in the page's order.
pub fn find(page: [u8]) -> List<Link> {
  layout = blocks.layout_of(page)
  var labels = inlines.Labels(), links = List<Link>()

  // A label can be used above its definition, so the definitions are read first.
  var starts = List<Size>()
  for region in layout.regions {
    var start = region.span.start
    if region.content is :paragraph {
      start =
        inlines.read_definitions(layout.text[..region.span.end], start, edit labels, edit links)
    }

    starts.push(start)
  }

  for index, region in layout.regions {
    text = layout.text[..region.span.end]
    match region.content {
      :paragraph | :phrase => inlines.find_links(text, starts[index], labels, edit links)
      :html => tags.find_links(text, starts[index], edit links)
    }
  }

  links.sort_by_int(link => link.span.start)
  links
}
