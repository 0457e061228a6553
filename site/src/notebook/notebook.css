.notebook {
  display: grid; grid-template: auto minmax(0, 1fr) auto / minmax(0, 1fr); min-height: 0;
  background: #f5ecd7; box-shadow: inset 14px 0 14px -12px #4a301888; color: #2a211d; outline: none;
}

.notebook :global([role="tablist"]) { gap: 0; justify-content: space-between; max-width: 28rem; padding: 0.4rem 1.4rem 0; border-color: #d6c7a6 }
.leaf { margin: 0; padding: 1rem 1.4rem 1.5rem; overflow-y: auto }
footer { display: flex; justify-content: space-between; padding: 0.4rem 0.9rem; border-top: 1px solid #d6c7a6 }
