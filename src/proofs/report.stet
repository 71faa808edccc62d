// Why cutting the sorted links into runs puts all of a column's links in one.
part of report

proof fn chunk_has_all(links: [Link], wanted: Link) {
  require every j in 0..links.size {
    every i in 0..j { links[i].source <= links[j].source }
  }

  require links.has(wanted)
  claim links
    .chunks_by(link => link.source)
    .has(links.filter(other => other.source == wanted.source))
  decreases links.size

  chunks = links.chunks_by(link => link.source)
  end = chunks[0].size
  prove chunks == [links[..end]] + links[end..].chunks_by(link => link.source)
  prove every link in links[..end] { link.source == links[0].source }
  if wanted.source != links[0].source {
    prove links[..end].filter(other => other.source == wanted.source) == []
    chunk_has_all(links[end..], wanted)
  }
}
