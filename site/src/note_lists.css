.note { white-space: pre-line; overflow-wrap: anywhere }
.reminder { align-items: end; justify-content: space-between }
form { align-content: start }
textarea { width: 100% }
