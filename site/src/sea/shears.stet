// When the sea lets the shears cut, as Sea.step claims.
part of sea

spec fn may_cut(hand: Hand?) -> Bool { hand?.tool == Tool.shears }
