// The messages from owners that no officer has dealt with yet.
import widgets/relative_time { RelativeTime }
import ../../src/board { Unread }
import ../../src/history
import ./offer_cells { PropertyCell }

pub view UnreadList(messages: List<Unread>) {
  if messages.is_empty() { <p class="empty">"No owner is waiting for an answer."</p> }
  <ul class="list">
    for message in messages key (message.offer.number, message.position) {
      <li>
        <div>
          <PropertyCell offer={message.offer}/>
          <blockquote class="written">{message.text}</blockquote>
        </div>
        <RelativeTime at={message.at} is_past={true} class="muted"/>
        <button
          class="small"
          aria-label="Mark {message.offer.property} as read"
          on.click={await Server.history.mark_read(message.offer.number, message.position)}
        >
          "Mark as read"
        </button>
      </li>
    }
  </ul>
}
