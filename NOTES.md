# Notes

## Open questions about the spec
- **When is a failure the page's own?** A page that stops halfway can leave anything behind, whatever
  it declares. So only a machine's first failure is blamed on its page. Later ones are
  `inconclusive` until the volunteer describes the machine again. That can delay the news of a real
  failure, which seemed better than blaming a good page.
- **Does a pass cancel a failure?** Here it doesn't, since a page may work on one machine and not on
  another. A failure stands until a writer edits the page or dismisses the failure.
- **Do passes expire?** Here only an edit outdates them. When every page has passed, there's no work.
- **Who is a writer?** Anyone may sign up and volunteer. An admin appoints the writers, and any
  writer may edit any page.

## Rules that must always hold
1. I'm never handed a page that my machine isn't ready for: its needs are met by the starting
   machine and the pages before it.
2. My page is never blamed for an earlier page's failure.
3. Once I edit a page, its earlier passes count as outdated, even one that's reported after the edit.
4. I'm not sent through a page that's known to be broken, and if there's a way around it, I get that.
5. A page that's only stuck behind a failure is reported as that, and not as failed.
6. A result counts once, for the page that I was shown, and isn't lost once it's acknowledged.
7. Only writers change pages, and only I can see or use my machines.
