.shortlists li { position: relative; display: flex; flex-direction: column; gap: .5rem }
.shortlists li:hover { border-color: var(--primary) }
.shortlists h2 a { color: inherit; text-decoration: none }
.shortlists h2 a::after { content: ""; position: absolute; inset: 0 }
.shortlists .row { margin-top: auto; padding-top: .5rem }
.brief {
  display: -webkit-box;
  -webkit-box-orient: vertical;
  -webkit-line-clamp: 2;
  overflow: hidden;
}
.offer small { display: block }
