import server/scenarios { checkpoint, wait }
import ../share/grid { at }
import ./estates
import ./mailbox { mail_to }
import ./main { play }
import ./village { Village, answering, area, assign, holdings, invite_olli, open_all }

with scenarios

type Taker = neighbor | nobody | lake

test "each owner who loses squares gets one mail, about their own land and closures" {
  play(() => {
    Village { pia, aino, eero, sari_id, .. } = Village()
    open_all(eero, 1, 31)
    eero.send(answering(:crops, area("C1", "C2"), 20, 25))
    eero.send(answering(:hunting, [at("C2")], 2, 2))
    eero.send(answering(:closed, [at("C2")], 1, 1))   // This will be over.
    eero.send(answering(:closed, [at("C1")], 1, 31))  // He'll keep that square.
    aino.send(answering(:open, [at("D2")], 10, 10))
    wait(24h)

    (taken, since) = (area("C2", "E2"), checkpoint())
    match each(Taker.all) {
      :neighbor => assign(pia, taken + [at("A3")], sari_id)
      :nobody => assign(pia, taken, none)
      :lake => village.flood(pia, taken)
    }

    wait(1m)
    expect mail_to("eero", since).map(it => it.words().list().join(" ")) == [
      "Hello Eero, On 2.3.2027, Pia took this land from you on our orienteering club's map: C2. "
        + "These closures of yours stopped counting there: - Closed for hunting on 2.3.2027: C2 "
        + "- Closed for crops from 20.3.2027 to 25.3.2027: C2 "
        + "If that was a mistake, please tell Pia.",
    ]

    [to_aino] = mail_to("aino", since) else panic("Aino should get one mail")
    expect to_aino.contains("map: D2, E2.") and not to_aino.contains("closures")
    expect mail_to("sari", since).is_empty()
  })
}

test "nobody is mailed about a change of terrain, or before they've accepted their invitation" {
  play(() => {
    Village { pia, .. } = Village()
    _ = invite_olli(pia, [at("L10")])
    wait(1m)
    since = checkpoint()
    assign(pia, [at("L10")], none)
    pia.send(Server.estates.set_terrain(holdings(pia, area("A1", "E3")), :field))
    wait(1m)
    expect since.outgoing_calls("MAIL").is_empty()
  })
}
