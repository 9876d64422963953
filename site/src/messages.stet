// What the page has to tell a grown-up.
