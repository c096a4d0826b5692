// When the sea lets the hook hold a thread, as Sea.step claims.
part of sea

spec fn may_hook(hand: Hand?) -> Bool { hand?.tool == Tool.hook }
