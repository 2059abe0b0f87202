// A helper that sets pieces as HTML. It's for trying the daemon, and shows what a real one must do.
import io
import json
import ./characters
import ./coverage { Announcement }
import ./helper_protocol { Reply, Request }
import ./needs
import ./passage { Span }

// Announces what the file says, and then answers each request until the input ends.
pub fn run(name: Str, announcement: Path) {
  io.write_stdout("{json.encode(json.decode<Announcement>(io.read(announcement)))}\n")
  io.each_stdin_line(line => {
    Request { id, spans } = json.decode<Request>(line)
    io.write_stdout("{json.encode(Reply { id, output: to_html(name, spans), spans })}\n")
  })
}

fn to_html(name: Str, spans: [Span]) -> Text {
  var html = "<span class=\"{escaped(name)}\">"
  for span in spans {
    if span.ruby is some(ruby) {
      html.add("<ruby>{laid_out(span.text)}<rt>{laid_out(ruby)}</rt></ruby>")
    } else {
      html.add(laid_out(span.text))
    }
  }

  html + "</span>"
}

// A browser finds vertical forms and turns Western words by itself, but not tate-chu-yoko.
fn laid_out(text: Str) -> Text {
  var html = ""
  for cluster in characters.clusters(text) {
    if needs.layout_of(cluster) == :tate_chu_yoko {
      html.add("<span style=\"text-combine-upright:all\">{escaped(cluster)}</span>")
    } else {
      html.add(escaped(cluster))
    }
  }

  html
}

fn escaped(text: Str) -> Text {
  text.replace("&", "&amp;").replace("<", "&lt;").replace("\"", "&quot;")
}
