import ../../src/handover { Label }

pub view MailingLabel(label: Label) {
  <div class="airmail">
    <address>
      <small>"Deliver to"</small>
      <strong>{label.person}</strong>
      <span class="lines">{label.address}</span>
    </address>
  </div>
}
