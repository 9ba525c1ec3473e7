// The sound and the log are the same whatever the buffer size.
part of overdrive

// Renders from one synthesizer twice: in one buffer, and in buffers of the given sizes. The
// samples, the thefts and all that carries over to later buffers are the same, bit for bit.
fn is_same_however_cut(synth: Synth, length: Size, sizes: [Size]) -> ProofOnly<Bool> {
  claim result

  spec first = Session { player: synth.player, steals: [] }
  var whole = copy synth, steals = List<Steal>()
  var left = List.filled(length, F32(0)), right = copy left
  whole.render(edit left, edit right, edit steals)

  var cut = copy synth, cut_steals = List<Steal>(), done: Size = 0
  var cut_left = List.filled(length, F32(1)), cut_right = copy cut_left
  for size in sizes {
    invariant identical(Session { player: cut.player, steals: cut_steals }, first.after(done))

    // The pieces so far hold what single samples would, as the one buffer does.
    invariant every at in 0..done {
      identical((cut_left[at], cut_right[at]), first.after(at).sound())
    }

    end = min(done + size, length)
    cut.render(edit cut_left[done..end], edit cut_right[done..end], edit cut_steals)
    proof player.sessions_add_up(first, done, end - done)
    prove every at in done..end {
      identical((cut_left[at], cut_right[at]), first.after(at).sound())
    } by {
      player.sessions_add_up(first, done, at - done)
    }

    done = end
  }

  proof_only(
    identical(cut_left[..done], left[..done])
      and identical(cut_right[..done], right[..done])
      and (done < length or (cut_steals == steals and identical(cut.player, whole.player)))
  )
}
