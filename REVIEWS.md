# Reviews

## 2027-01-08, of fca1158

One bug, in the layout. None was found in the money, the basket or what's saved.

### Bug

**In a small window that's nearly square, the shelf's pictures shrink to specks.**

- **Input:** a first visit, in a window of 540 × 560, as on a split screen.
- **The right answer:** pictures that she can tell apart, since she chooses by picture. README.md says that her choosing screen needs only about 320 × 548, and there they're 30 pixels high.
- **What it did:** each picture is 12 pixels high, no more than the name and the price under it. They're 13 pixels at 500 × 560, 14 at 580 × 580 and 18 at 600 × 600, but 29 at 480 × 560 and 45 at 580 × 560. At 540 × 548 the page also scrolls by 17 pixels, which README.md says happens only in a smaller window. It scrolls by a few pixels at 412 × 633 too.

### For the owner to decide

Each of these was seen on the page. The first two are the questions at the top of README.md, and both depart from the ticket.

1. **She can be shown coins that the till won't accept.** The store rounds cash, she has three 25¢, two 10¢ and four 1¢, and she takes Chips ($0.99). The page says "I give $0.99" and "Just right. No change.", and the till will ask for $1.00. Nothing warns her, the cashier or a grown-up. It's the shortfall that the ticket set out to end, and it comes when she fills the bar. Should she put something back, or should the request at least say so?
2. **"Keep it" can undo what the cashier said today.** "Juice cost $1.40, not $1.25." is waiting. The cashier enters 1.60, and then corrects that to 1.25. She's paying $1.25 when a grown-up presses "Keep it", and is then shown $1.40, with no change due. The ticket says that "Keep it" never undoes what the cashier said.
3. **A store that rounds can still be asked for odd change.** With a 50p, two 20p and three 2p, and a total of £0.44, the request says "£0.45 in cash", "I am giving you £0.46." and "My change is £0.01." The 50p would have brought 5p. A total of 2¢ that's paid with a 5¢ is promised 3¢. Both follow the ticket's rules, but promise change that she may not get.
4. **Two trips' change is drawn as coins that she's unlikely to have.** With four $1 bills she buys a Ball ($1.50) twice, and each time is shown two 25¢ in change. The setup then draws one $1 bill. If a grown-up presses "Add these to her purse" without looking in it, her next payment asks for that bill. Should it draw the coins that she was shown?
5. **If she buys nothing, "today" never ends.** She wants only Ice cream, it's sold out, and she puts it back and leaves. A week later it's still crossed out, a tap adds none, and the button reads just "Set up". That's the ticket's rule, since she never reached "Empty my basket". Should the button tell a grown-up that there are changes to drop?

### What was tried

All of it was on the built page in Chromium, by touch or with a mouse.

- **The proved rules:** 379 random shelves, baskets and purses, in the three currencies, with today's prices, things sold out and rounding on or off. The bar, 341 cards and 149 payments, with their requests and the purse afterwards, agreed with a separate model.
- **Layout:** seven states of her screens at 273 window sizes, for scrolling, hidden buttons, missing cards or coins, and pictures that move. Also dark mode, and names with markup, Hebrew and emoji.
- **Doing things twice:** double taps on eight of the grown-ups' buttons, and quick runs on the shelf and on a count.
- **Typing:** 24 odd prices and seven odd counts. Prices and counts take Arabic digits, but the grown-ups' question takes only "42".
- **Saves:** killing the browser just after "I paid" and opening it with no network, a full device, a save cut short, one edited by hand, and a frozen tab while another pays. All behaved well, or as README.md says.
- **The largest input:** with 99 of every coin and note, "Go and pay" took 3.7 seconds for a basket of £3,848.

Nobody listened to the voice, and no other browser was tried.

## 2027-01-08, of edab4d9

A second review, which looked where the first didn't. Three bugs, all in what's drawn. None was found in the sums or the basket.

### Bugs

**1. A refused count leaves an error message over her "Go and pay".**

- **Input:** a real purse, at 390 × 844. In the setup, type 120 for the 1¢ coins and press Enter. The count goes back to what it was. Leave it so, press "Back to shopping", and tap Apple.
- **The right answer:** her usual screen. The message was for the grown-up, and README.md says that the page has no toasts, and that she can see how to go on.
- **What it did:** a black bar, "Number of 1¢ coins: This isn't valid. Dismiss", followed her out of the setup. It hid all of "Go and pay", and a tap on the middle of that button did nothing. It was still there after two minutes. On the paying screen it hides over 80% of "Back" and "Next", and at 568 × 320 most of Comic and Ball. "Dismiss" removes it, as does changing that count. Where the browser blocks storage, "Your changes couldn't be saved on this device" hides "Go and pay" in the same way.

**2. With large text on a phone, the cashier can't read the price in the form.**

- **Input:** the browser's font size at 24 pixels, at 390 × 844. Tap Juice, and open the cashier's form from "Help".
- **The right answer:** a field that shows 1.25, since the cashier is there to check that price and correct it.
- **What it did:** the field is a sliver that shows no digit, and the "Sold out" switch overlaps "each". It's the same at the usual font size in a window 260 pixels wide, which is that phone zoomed to 150%. With a 20-pixel font at 360 × 640, it reads "1.". In all three, "Set up" also runs off the right edge.

**3. In high-contrast mode, the bar neither fills nor overflows.**

- **Input:** forced colors, as with Windows' contrast themes (emulated here). Tap Apple, Juice and Comic, for $4.35 of her $4.00.
- **The right answer:** a full bar that spills. SPEC.md says "As she taps things, a bar fills".
- **What it did:** it drew an empty outline with three small pictures in it, and no spill. The figures and the put-back cards were right. Nothing marks which step she's at, and in the setup, seven of a thing's eight colors are blank buttons.

### For the owner to decide

Each of these was seen on the page. The first review's five are still open.

1. **Typing one $5 bill can count ten.** A tap in the middle of a count of 0 puts the caret before the 0, so typing 1 makes 10, and she has $50 more in place of $5. The field and the total do show it. Should typing replace the count?
2. **Some ways of tapping never get through.** While another finger rests on the screen, taps on the shelf add nothing. And if she taps about twice a second from "Go and pay" onward, every tap is ignored: twenty on "Next" did nothing. That's README.md's pause of 0.6 seconds, but nothing shows her that she has to stop.
3. **An open editor undoes a newer price, with no warning.** "Change Juice" is open in one window while another saves Juice at $1.60. Saving a new color in the first puts it back to $1.25. The cashier's form asks to be checked again when it has missed a change. Should this?
4. **A weak signal can keep the page from opening, if its address ends in index.html.** With a server that never answers, it hadn't opened after 45 seconds, and with one that fails, it showed the server's error. At the folder's own address it opens in both cases, in about 3 seconds at most. With connections refused, both addresses work.
5. **A cheap thing can leave the bar looking empty.** With $40 and a Lollipop, at 390 × 844, no piece can be seen. Should a piece have a least width, as the spill does?
6. **The greeting loses its line breaks.** "Call Mum 555 0100", with "12 Elm St" on the next line, is shown to the cashier as "555 0100 12 Elm St".

### What was tried

All of it was on the released page in Chromium. Beyond the above, these behaved well:

- **Keyboard:** a whole trip, where the focus goes at each step, a held Enter, and Escape from the note and the form.
- **Upgrades:** the builds of 343d10b and 7643ba4, each replaced by this one after "I paid". The receipt and "Not paid yet" survived, a tab still on the old build didn't overwrite the save, and the new build then opened offline.
- **Hosting:** in a subfolder, over plain HTTP, and offline with a query in the address. The browser's Back button, after another window had paid, showed the newer trip.
- **The setup:** a count typed just before "Back to shopping", "+" or freezing the tab, a canceled change of currency, and a greeting typed with an input method and edited in the middle. Also its look at 320 × 548 and 568 × 320, with long names.
- **Her screens:** presses of up to 1.5 seconds, "More" to the end of a long request at fractional pixel ratios, and the words sent to the browser's voice. In four windows below README.md's smallest, a basket of three things still had all of its put-back cards.

The random trips weren't repeated. No real phone, screen reader or other browser was tried, and nobody listened to the voice.
